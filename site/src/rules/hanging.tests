import ./hall { reach }

test "hats are tilted, and their halos keep clear of the walls and each other" (seed: Int) {
  hats = hang_hats(List.filled(9, (Rule.double, 2)), seed)
  expect hats.size >= 5
  for index, hat in hats {
    expect hat.tilt.abs() >= 18.0
    expect stage.left_wall + reach < hat.center.x < stage.right_wall - reach
    for other in hats[..index] { expect hat.center.distance_to(other.center) > 2.0 * reach }
  }
}
