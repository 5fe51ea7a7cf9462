// The row of papers to choose from, each with its mark.
import icons { Icon }
import ../game
import ../rules/papers { course }
import ./stars { StarRow }

// The focus goes to the stage, so that the keys are ready to play.
pub fn sit(number: Int) {
  game.open_paper(number)
  Window.focus("stage")
}

pub fn sit_for_honors() { sit(game.transcript.first_unpassed(from: course.size + 1)) }

pub view Syllabus() {
  <nav aria-label="Papers">
    for index, paper in course key index {
      number = index + 1
      <button
        class="plain"
        aria-label="Paper {number}"
        aria-description="{game.transcript.stars(number)} of 3 stars"
        aria-current={number == game.paper_number}
        data-tip={paper.title}
        on.click={sit(number)}
      >
        <b>"{number}"</b>
        <StarRow count={game.transcript.stars(number)}/>
      </button>
    }
    if game.transcript.has_diploma() {
      <button
        class="plain honors"
        aria-label="Honors"
        aria-current={game.paper_number > course.size}
        data-tip="Honors problems"
        on.click={sit_for_honors()}
      >
        <Icon name={icons.graduation_cap}/>
      </button>
    }
  </nav>
}
