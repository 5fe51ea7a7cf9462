import ./halls { hall_of }
import ./stage { Point }

fn hats_at(places: [(F64, F64)]) -> List<Hat> {
  places.map(((x, y)) => Hat { rule: :pair, uses: 1, center: Point { x, y }, tilt: 0.0 })
}

test "letters go from left to right, with the higher hat first in a tie" {
  hall = hats_at([(300.5, 100.0), (300.0, 400.0), (150.0, 445.0), (300.0, 200.0)])
  expect letters_of(hall) == ["D", "C", "A", "B"] and in_letter_order(hall) == [2, 3, 1, 0]
}

test "on any paper, a hat's letter tells how many hats are to its left" {
  hall = hall_of(each(1..47))
  expect letters_of(hall).map(letter => "ABCDEFGHI".bytes.find(letter[0]) else -1)
    == hall.map(hat => hall.count(other => other.center.x < hat.center.x))
}
