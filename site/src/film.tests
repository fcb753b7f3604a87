import ./puzzles { Puzzle }
import ./samples { chipped_hexagon, hexagon, shots_from }

fn filmed(cluster: Cluster, bearing: Int, offset: Int, speed: Int) -> Film {
  Film(cluster, Shot { bearing, offset, speed })
}

fn expect_right_ends(film: Film) {
  size = film.before.atoms.size
  opening = film.scene_at(0)
  expect opening.radius == scene.at_rest(film.before).radius
  expect opening.balls[..size].map(ball => Point.nearest(ball.position)) == film.before.atoms
  expect opening.balls[size].position == film.shot.muzzle(opening.radius)

  ending = film.scene_at(film.last_frame())
  visible = ending.balls.filter(ball => ball.opacity > 0.0)
  expect ending.radius == scene.at_rest(film.after).radius
  expect visible.size == film.after.atoms.size
  for index, ball in visible {
    expect Point.nearest(ball.position).is_within(2, film.after.atoms[index])
    expect ball.look == scene.origin_of(film.after, index)
  }
}

test "a film starts at the old cluster, and ends at the new one with the lost atoms faded out" (
  shot: Shot,
) {
  expect_right_ends(Film(Cluster(chipped_hexagon()), shot))
}

// The whole of each ball has to show, and not just its center.
fn expect_stayers_in_view(film: Film) {
  expect_right_ends(film)
  for frame in 0..=film.last_frame() {
    shown = film.scene_at(frame)
    for index, ball in shown.balls {
      if not film.outcome.stayed[index] { continue }
      expect max(ball.position.x.abs(), ball.position.y.abs()) + 0.5 <= shown.half_width()
      expect ball.opacity == 1.0
    }
  }
}

// The lighter a cluster is, the further a shot can knock it.
type FewAtoms = Int where 1 <= it <= 7

test "whatever hits a small cluster, the atoms that stay are always in the picture" (
  size: FewAtoms,
  seed: u32,
) {
  set_time_limit(120s)
  var cluster = Cluster(Puzzle.seed.start().atoms[..size])
  for (bearing, offset, speed) in shots_from(seed, 4) {
    film = filmed(cluster, bearing, offset / 3, speed)
    expect_stayers_in_view(film)
    cluster = film.after
  }
}

test "they're in the picture when a cluster outruns the glide, and in every puzzle" {
  set_time_limit(120s)
  seed = Puzzle.seed.start().atoms
  for (size, bearing, offset, speed) in [(2, 50, 6, 9), (3, 209, 1, 7), (4, 119, 6, 9)] {
    expect_stayers_in_view(filmed(Cluster(seed[..size]), bearing, offset, speed))
  }

  for puzzle in Puzzle.all { expect_stayers_in_view(filmed(puzzle.start(), 170, 0, 9)) }
}

// Real shots that need this are too rare to draw, so one frame of a film is forged.
test "the view widens for an atom that strays far from the others, and still stays" {
  film = filmed(Cluster(hexagon()), 10, 0, 1)
  expect film.outcome.stayed.all(is_staying => is_staying)

  var outcome = copy film.outcome
  outcome.frames[film.last_frame() / 2].positions[each(0, 19)] = Vector { x: 30.0, y: -20.0 }
  expect_stayers_in_view(Film { ..film, outcome })
}

test "a heavy cluster is seen to be shoved aside, in a view that holds still at first" {
  film = filmed(Puzzle.buried.start(), 90, 0, 5)
  for frame in 0..=film.last_frame() / 2 {
    expect film.scene_at(frame).balls.map(ball => ball.position)
      == film.outcome.frames[frame].positions
  }
}

test "no flaw is colored while the cluster is hot" {
  film = filmed(Puzzle.flash_frozen.start(), 0, 0, 8)
  middle = film.scene_at(film.last_frame() / 3)
  expect middle.balls.any(ball => ball.heat > 0.5)
  expect middle.holes.is_empty() and middle.balls.all(ball => ball.look != :on_seam)
}

test "the summary says what changed" {
  expect filmed(Cluster(hexagon()), 0, 60, 5).summary() == "The atom flew off."
  expect filmed(Cluster(hexagon()), 90, 0, 6).summary() == "The atom stuck, and 1 was knocked out."
  expect filmed(Cluster(chipped_hexagon()), 0, 0, 2).summary()
    == "The atom stuck. Holes fell from 1 to 0."
  expect filmed(Puzzle.seam.start(), 45, 0, 7).summary().ends_with(" Seam atoms fell from 10 to 0.")
}

expect change("Holes", 1, 3) == " Holes rose from 1 to 3."
