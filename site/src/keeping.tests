// Nothing that a player has built is lost, unless they ask for that.
import test_tabs
import ./player { books, open_game, shoot }

with test_tabs

test "a shot in a second tab builds on the first tab's shots" {
  (first, second) = (open_game(), open_game())
  shoot(first, 200, 0, 2)
  shoot(first, 100, 0, 2)
  shoot(second, 0, 60, 9)
  first.reload()
  expect books(first)[0] == "3 fired = 2 added + 1 lost"
}
