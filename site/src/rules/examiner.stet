// How the examiner chooses the number to ask for.
import ./aim { Aim, every_aim }
import ./cascade { throw }
import ./hall { Hat }

// A total is steady if this many of an aim's neighbors give it too.
const several = 5

pub data Trial { aim: Aim, total: Int }

// `answer` is one of the aims that give the target.
pub type Exam {
  pub readonly hall: List<Hat>,
  pub readonly trials: List<Trial>,
  pub readonly target: Int,
  pub readonly answer: Aim,
}
  // Nobody is asked for the impossible.
  claim throw(@hall, @answer.arc()).total == @target
  claim every trial in @trials { trial.total == throw(@hall, trial.aim.arc()).total }

// The examiner throws with every aim, and asks for the steady total that's nearest to `wish`.
pub fn Exam.new(hall: [Hat], wish: Int) -> Exam {
  claim identical(result.hall[..], hall)
  claim every aim: Aim { result.trials.map(trial => trial.aim).count_of(aim) == 1 }
  claim if any trial in result.trials { is_fair(trial, result.trials) } {
    is_fair(Trial { aim: result.answer, total: result.target }, result.trials)
  }

  trials = every_aim().map(aim => Trial { aim, total: throw(hall, aim.arc()).total })
  chosen = choose(trials, wish)
  Exam { hall, trials, target: chosen.total, answer: chosen.aim }
}

// It takes some magic, and five neighboring aims give the same total.
spec fn is_fair(trial: Trial, trials: [Trial]) -> Bool {
  trial.total >= 2
    and trials.count(other => other.total == trial.total and other.aim.is_next_to(trial.aim)) >= 5
}

fn choose(trials: [Trial], wish: Int) -> Trial {
  require not trials.is_empty()
  claim trials.has(result)
  claim every trial in trials {
    if is_fair(trial, trials) {
      is_fair(result, trials) and (result.total - wish).abs() <= (trial.total - wish).abs()
    }
  }

  trials.max_by(trial => merit(trial, trials, wish)) else panic("there are no trials")
}

// The earlier parts count for more. The last puts the answer in the middle of its patch of aims.
fn merit(trial: Trial, trials: [Trial], wish: Int) -> (Bool, Int, Int, Int) {
  agreeing = trials.count(other => other.total == trial.total and other.aim.is_next_to(trial.aim))
  (trial.total > 1, min(agreeing, several), -(trial.total - wish).abs(), agreeing)
}
