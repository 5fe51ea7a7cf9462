// What the examiner says.

const small_numbers = [
  "zero", "one", "two", "three", "four", "five", "six", "seven", "eight", "nine", "ten", "eleven",
  "twelve", "thirteen", "fourteen", "fifteen", "sixteen", "seventeen", "eighteen", "nineteen",
  "twenty",
]

pub fn spelled(number: Int) -> Text { small_numbers.get(number) else "{number}" }

pub fn verdict(total: Int, target: Int) -> Text {
  counted = total.with_noun("rabbit", "rabbits")
  match total - target {
    0 => "{counted}, to the whisker. You pass!"
    _ if total == 0 => "An empty basket. Vanishing is next term."
    -1 => "{counted}. Just one short. I counted twice."
    1 => "{counted}. One too many, and no, you may not hide it."
    over if over > 0 => "{counted}. That is {spelled(over)} too many. Who is to feed them?"
    else => "{counted}. You owe me {spelled(target - total)} more."
  }
}

expect verdict(13, 13) == "13 rabbits, to the whisker. You pass!"
expect verdict(0, 13) == "An empty basket. Vanishing is next term."
expect verdict(1, 13) == "1 rabbit. You owe me twelve more."
expect verdict(12, 13) == "12 rabbits. Just one short. I counted twice."
expect verdict(24, 3) == "24 rabbits. That is 21 too many. Who is to feed them?"
