import ./puzzles { Puzzle }
import ./samples { chipped_hexagon, hexagon }

fn filmed(cluster: Cluster, bearing: Int, offset: Int, speed: Int) -> Film {
  Film(cluster, Shot { bearing, offset, speed })
}

test "a film starts at the old cluster, and ends at the new one with the lost atoms faded out" (
  shot: Shot,
) {
  film = Film(Cluster(chipped_hexagon()), shot)
  opening = film.scene_at(0)
  expect opening.balls[..18].map(ball => Point.nearest(ball.position)) == film.before.atoms
  expect opening.balls[18].position == shot.muzzle(opening.radius)

  ending = film.scene_at(film.last_frame())
  visible = ending.balls.filter(ball => ball.opacity > 0.0)
  expect visible.size == film.after.atoms.size
  for index, ball in visible {
    expect Point.nearest(ball.position).is_within(2, film.after.atoms[index])
    expect ball.look == scene.origin_of(film.after, index)
  }
}

test "no flaw is colored while the cluster is hot" {
  film = filmed(Puzzle.flash_frozen.start(), 0, 0, 8)
  middle = film.scene_at(film.last_frame() / 3)
  expect middle.balls.any(ball => ball.heat > 0.5)
  expect middle.holes.is_empty() and middle.balls.all(ball => ball.look != :on_seam)
}

test "the summary says what changed" {
  expect filmed(Cluster(hexagon()), 0, 60, 5).summary() == "The atom flew off."
  expect filmed(Cluster(hexagon()), 90, 0, 6).summary() == "The atom stuck, and 1 was knocked out."
  expect filmed(Cluster(chipped_hexagon()), 0, 0, 2).summary()
    == "The atom stuck. Holes fell from 1 to 0."
  expect filmed(Puzzle.seam.start(), 45, 0, 7).summary().ends_with(" Seam atoms fell from 10 to 0.")
}

expect change("Holes", 1, 3) == " Holes rose from 1 to 3."
