// The letters by which the player knows the hats.
import ./hall { Hat }

// The hats' positions in the hall, from left to right, with the higher first in a tie.
pub fn in_letter_order(hall: [Hat]) -> List<Int> {
  hall.sorted_indexes((a, b) => {
    a.center.x < b.center.x or (a.center.x == b.center.x and a.center.y < b.center.y)
  })
}

// Each hat's letter, by its position in the hall.
pub fn letters_of(hall: [Hat]) -> List<Text> {
  var letters = List.filled(hall.size, Text(""))
  for place, hat in in_letter_order(hall) { letters[hat] = "{Char('A' + u8(place))}" }

  letters
}
