// The course of six papers, and the honors papers that go on after it. A paper's number decides its
// hall, so it's the same for everyone.
import ./examiner { Exam }
import ./hanging { hang_hats }
import ./hats { Rule }

// `hats` has each hat's rule and uses, and `wish` is the total that the examiner hopes to ask for.
pub data Paper { title: Text, remark: Text, hats: List<(Rule, Size)>, wish: Int, seed: Int }

// These seeds were picked for lively halls, where most passing throws use the hat that is new.
pub const course: List<Paper> = [
  Paper {
    title: "Elementary Multiplication",
    remark: "You have one rabbit. The hats will do the rest, if you aim well.",
    hats: [(:companion, 1), (:double, 1), (:companion, 2), (:double, 1), (:companion, 1)],
    wish: 5,
    seed: 473,
  },
  Paper {
    title: "The Hungry Hat",
    remark: "The red hats haven't had lunch. You may find that useful.",
    hats: [
      (:companion, 1), (:double, 2), (:double, 2), (:swallow, 2), (:companion, 2), (:swallow, 1),
    ],
    wish: 7,
    seed: 1395,
  },
  Paper {
    title: "Two by Two",
    remark: "A rabbit left waiting in a blue hat is not a rabbit in my basket.",
    hats: [
      (:double, 2), (:companion, 2), (:pair, 3), (:double, 2), (:companion, 2), (:pair, 2),
      (:double, 1),
    ],
    wish: 8,
    seed: 152,
  },
  Paper {
    title: "Restraint",
    remark: "Any fool can make a great many rabbits. I want very few.",
    hats: [
      (:double, 3), (:double, 3), (:companion, 3), (:swallow, 2), (:double, 2), (:companion, 3),
      (:swallow, 2), (:double, 2),
    ],
    wish: 3,
    seed: 99,
  },
  Paper {
    title: "Abundance",
    remark: "Forget what I said about restraint. I have brought a sturdy basket.",
    hats: [
      (:companion, 2), (:double, 3), (:double, 3), (:companion, 3), (:double, 2), (:pair, 2),
      (:companion, 2), (:swallow, 2),
    ],
    wish: 24,
    seed: 549,
  },
  Paper {
    title: "The Magician's Dozen",
    remark: "Your diploma hangs on this. Twelve will not do, and fourteen is showing off.",
    hats: [
      (:companion, 2), (:double, 2), (:double, 2), (:companion, 2), (:pair, 2), (:swallow, 2),
      (:double, 2), (:companion, 1), (:swallow, 1),
    ],
    wish: 13,
    seed: 329,
  },
]

pub fn paper(number: Int) -> Paper {
  require number >= 1

  course.get(number - 1) else honors_paper(number)
}

fn honors_paper(number: Int) -> Paper {
  Paper {
    title: "Honors Problem {number - course.size}",
    remark: "You have your diploma. This one is for the love of the art.",
    hats: [
      (:companion, 2), (:double, 3), (:double, 2), (:companion, 3), (:double, 2), (:pair, 3),
      (:swallow, 2), (:companion, 2), (:swallow, 1),
    ],
    wish: 9 + number * 5 % 13,
    seed: 1000 + number,
  }
}

pub fn Paper.exam(self) -> Exam { Exam(hang_hats(@hats, @seed), @wish) }
