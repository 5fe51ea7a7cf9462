// What the examiner says, and how the family tree reads in words.
import ./cascade { Flight }

const small_numbers = [
  "zero", "one", "two", "three", "four", "five", "six", "seven", "eight", "nine", "ten", "eleven",
  "twelve", "thirteen", "fourteen", "fifteen", "sixteen", "seventeen", "eighteen", "nineteen",
  "twenty",
]

pub fn spelled(number: Int) -> Text { small_numbers.get(number) else "{number}" }

pub fn verdict(total: Int, target: Int) -> Text {
  claim result.ends_with("You pass!") == (total == target)
  claim total == 0 or result.starts_with(total.with_noun("rabbit", "rabbits"))

  counted = total.with_noun("rabbit", "rabbits")
  match total - target {
    0 => "{counted}, to the whisker. You pass!"
    _ if total == 0 => "An empty basket. Vanishing is next term."
    -1 => "{counted}. Just one short. I counted twice."
    1 => "{counted}. One too many, and no, you may not hide it."
    over if over > 0 => "{counted}. That is {spelled(over)} too many. Who is to feed them?"
    else => "{counted}. You owe me {spelled(target - total)} more."
  }
}

pub fn fate(flight: Flight, letters: [Text]) -> Text {
  troupe = flight.troupe.rabbits.with_noun("rabbit", "rabbits")
  visit = flight.visit else return "{troupe} reached the basket"
  (trick, hat) = (visit.trick, letters[visit.hat])
  match trick.rule {
    :double => "{troupe} doubled to {trick.released()} in {hat}"
    :companion => "{troupe} gained a companion in {hat}"
    :swallow if trick.troupes == 0 => "{troupe} was swallowed by {hat}"
    :swallow => "{troupe} lost one to hungry hat {hat}"
    :pair if trick.troupes == 0 => "{troupe} waited for a partner in {hat}"
    :pair if trick.leaves_one_waiting() => "{troupe} left one waiting in {hat}"
    :pair if trick.held_after < trick.held_before => "{troupe} fetched a waiting partner from {hat}"
    :pair => "{troupe} went through {hat} in pairs"
  }
}

expect verdict(13, 13) == "13 rabbits, to the whisker. You pass!"
expect verdict(0, 13) == "An empty basket. Vanishing is next term."
expect verdict(1, 13) == "1 rabbit. You owe me twelve more."
expect verdict(12, 13) == "12 rabbits. Just one short. I counted twice."
expect verdict(24, 3) == "24 rabbits. That is 21 too many. Who is to feed them?"
