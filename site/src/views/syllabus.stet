// The row of papers to choose from, each with its mark.
import icons { Icon }
import widgets/menus
import ../game
import ../keys
import ../rules/papers { course }
import ./stars { StarRow }

live next_honors = game.transcript.first_unpassed(from: course.size + 1)

pub fn sit(number: Int) {
  game.open_paper(number)

  // This scrolls to the new hall. For the keyboard, it also leaves the keys playing.
  keys.show_stage()
}

pub fn sit_for_honors() { sit(@next_honors) }

pub view Syllabus() {
  <nav aria-label="Papers">
    for index, paper in course key index {
      number = index + 1
      <button
        class="plain paper-button"
        aria-label="Paper {number}"
        aria-description="{game.transcript.stars(number)} of 3 stars"
        aria-current={number == game.paper_number}
        data-tip={paper.title}
        on.click={sit(number)}
      >
        <b>"{number}"</b>
        <StarRow count={game.transcript.stars(number)}/>
      </button>
    }
    if game.transcript.has_diploma() { <Honors/> }
  </nav>
}

// The problem that's still to pass comes first, however many have been passed.
view Honors() {
  <menus.Menu
    class="plain paper-button honors"
    aria-label="Honors"
    aria-current={game.paper_number > course.size}
    data-tip="Honors problems"
    popup_class="honors-list"
  >
    view label() { <Icon name={icons.graduation_cap}/> }
    for number in reverse course.size + 1..=@next_honors {
      title = papers.paper(number).title
      <menus.RadioItem
        checked={number == game.paper_number}
        aria-label={title}
        aria-description="{game.transcript.stars(number)} of 3 stars"
        on.click={sit(number)}
      >
        <span class="title">"{title} "</span>
        <StarRow count={game.transcript.stars(number)}/>
      </menus.RadioItem>
    }
  </menus.Menu>
}
