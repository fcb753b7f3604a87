// Nothing that a player has built is lost, unless they ask for that.
import random
import test_tabs { BrowserTab, css, open_tab }
import ./cluster { Cluster }
import ./player {
  books, expect_picture_of, fire_and_watch, goals, open_game, open_puzzle, set_gun, stars, verdict,
}
import ./puzzles { Puzzle }
import ./samples { gap_filler, miss, stray }
import ./shot { Shot }
import ./stored { nine_key, put_save, saved_cluster }

with test_tabs

test "a shot in a second tab builds on the first tab's shots" {
  (first, second) = (open_game(), open_game())
  fire_and_watch(first, stray)
  fire_and_watch(first, Shot { bearing: 100, offset: 0, speed: 2 })
  fire_and_watch(second, miss)
  first.reload()
  expect books(first)[0] == "3 fired = 2 added + 1 lost"
}

// Its gun is set to miss, and it hasn't heard that another tab saved a cluster with two atoms
// added.
fn open_sleeper() -> BrowserTab {
  (awake, asleep) = (open_tab("/", browser: "other"), open_game())
  fire_and_watch(asleep, miss)
  for bearing in [200, 100] { play(awake, :fire(bearing)) }
  put_save(asleep, nine_key, awake.stored(:local, nine_key), :unheard)
  asleep
}

test "a tab that slept through another's shots catches up before its next move" {
  (moves, expected): (List<Move>, Text) = each(
    ([Move.fire(0)], "3 fired = 2 added + 1 lost"),
    ([Move.undo], "2 fired = 2 added + 0 lost"),
    ([Move.start_over, Move.undo], "2 fired = 2 added + 0 lost"),
    ([Move.open(:chipped), Move.open(:one_gap)], "2 fired = 2 added + 0 lost"),
  )

  tab = open_sleeper()
  for move in moves { play(tab, move) }
  expect books(tab)[0] == expected
  tab.reload()
  expect books(tab)[0] == expected
}

test "when nothing can be saved, the shots still add up, and outlast a change of puzzle" {
  tab = open_game()
  play(tab, :fire(200))
  tab.set_storage_full(true)
  for move in [Move.fire(100), Move.fire(0), Move.open(:chipped), Move.open(:one_gap)] {
    play(tab, move)
  }

  expect books(tab)[0] == "3 fired = 3 added + 0 lost"
}

type Move = fire(bearing: Int) | undo | redo | start_over | open(Puzzle) | reload

// What one tab should have. `earlier` has what Undo would bring back in each puzzle, and `undone`
// what Redo would. The next step is last.
data Seat {
  puzzle: Puzzle = :one_gap,
  earlier: List<List<Cluster>> = [[], []],
  undone: List<List<Cluster>> = [[], []],
  has_film: Bool = false,
}

// Each puzzle has one cluster, which all tabs share. A tab can only undo, redo or replay its own
// moves, and only until another tab builds on them.
data Model { clusters: List<Cluster>, last_opened: Puzzle, seats: List<Seat> }

fn Model.play(edit self, player: Int, move: Move) {
  puzzle = @seats[player].puzzle
  before = copy @clusters[Int(puzzle)]
  edit seat = @seats[player]
  match move {
    :fire(bearing) => {
      seat.earlier[Int(puzzle)].push(before)
      seat.undone[Int(puzzle)].clear()
      seat.has_film = true
      @clusters[Int(puzzle)] = before.after(Shot { bearing, offset: 0, speed: 2 })
    }
    :undo => if seat.earlier[Int(puzzle)].pop() is some(cluster) {
      seat.undone[Int(puzzle)].push(before)
      seat.has_film = false
      @clusters[Int(puzzle)] = cluster
    }
    :redo => if seat.undone[Int(puzzle)].pop() is some(cluster) {
      seat.earlier[Int(puzzle)].push(before)
      seat.has_film = false
      @clusters[Int(puzzle)] = cluster
    }
    :start_over => if before.fired > 0 {
      seat.earlier[Int(puzzle)].push(before)
      seat.undone[Int(puzzle)].clear()
      seat.has_film = false
      @clusters[Int(puzzle)] = puzzle.start()
    }
    :open(chosen) => if chosen != puzzle {
      seat.puzzle = chosen
      seat.has_film = false
      @last_opened = chosen
    }
    :reload => seat = Seat { puzzle: @last_opened }
  }

  if @clusters[Int(puzzle)] == before { return }

  edit other = @seats[1 - player]
  other.earlier[Int(puzzle)].clear()
  other.undone[Int(puzzle)].clear()
  if other.puzzle == puzzle { other.has_film = false }
}

fn play(tab: BrowserTab, move: Move) {
  match move {
    :fire(bearing) => {
      tab.type("Direction", "{bearing}")
      tab.press("f")
      tab.press("escape")
    }
    :undo => tab.press("z")
    :redo => tab.press("y")
    :start_over => if not tab.is_disabled("Start over") { tab.click("Start over") }
    :open(puzzle) => open_puzzle(tab, puzzle.number())
    :reload => tab.reload()
  }
}

fn expect_to_show(tab: BrowserTab, seat: Seat, cluster: Cluster) {
  expect tab.texts(css("h2")) == [seat.puzzle.title]
  expect books(tab)[0] == "{cluster.fired} fired = {cluster.added()} added + {cluster.lost()} lost"
  expect tab.is_disabled("Undo") == seat.earlier[Int(seat.puzzle)].is_empty()
  expect tab.is_disabled("Redo") == seat.undone[Int(seat.puzzle)].is_empty()
  expect saved_cluster(tab, seat.puzzle) == cluster
  expect tab.is_visible("Replay slowly") == seat.has_film
}

test "whatever two tabs do, each shows the latest cluster, and undoes and redoes only its own moves" {
  set_time_limit(120s)
  var rng = random.new(u64(each(1, 2, 3)))
  tabs = [open_game(), open_game()]
  var model = Model {
    clusters: [Puzzle.one_gap.start(), Puzzle.chipped.start()],
    last_opened: :one_gap,
    seats: [Seat {}, Seat {}],
  }

  var player = 0
  for _ in 0..70 {
    if rng.below(4) == 0 { player = 1 - player }
    move: Move = match rng.below(28) {
      0..=7 => :fire(rng.below(360))
      8..=14 => :undo
      15..=19 => :redo
      20 | 21 => :start_over
      22..=26 => :open(Puzzle.all[rng.below(2)])
      else => :reload
    }

    play(tabs[player], move)
    model.play(player, move)
    for index, seat in model.seats {
      expect_to_show(tabs[index], seat, model.clusters[Int(seat.puzzle)])
    }
  }
}

test "starting over can still be undone after a look at another puzzle" {
  tab = open_game()
  fire_and_watch(tab, stray)
  tab.click("Start over")
  open_puzzle(tab, 2)
  open_puzzle(tab, 1)
  tab.press("z")
  expect books(tab)[0] == "1 fired = 1 added + 0 lost"
}

test "a reload keeps the stars and each puzzle's cluster, even in the middle of a shot" {
  tab = open_game()
  fire_and_watch(tab, gap_filler)
  open_puzzle(tab, 7)
  set_gun(tab, 123, -7, 9)
  tab.click("Fire")
  tab.reload()
  expect tab.texts(css("h2")) == ["Three grains"] and stars(tab, 1) == 3
  expect_picture_of(tab, Puzzle.three_grains.start()
    .after(Shot { bearing: 123, offset: -7, speed: 9 }))

  open_puzzle(tab, 1)
  expect books(tab)[0] == "1 fired = 1 added + 0 lost"
}

test "a shot that was undone stays undone after a reload" {
  tab = open_game()
  fire_and_watch(tab, stray)
  tab.click("Undo")
  tab.reload()
  expect goals(tab)[2] == "36 of 37 atoms"
}

test "a puzzle that was started over is still fresh after a reload" {
  tab = open_game()
  fire_and_watch(tab, stray)
  tab.click("Start over")
  tab.reload()
  expect goals(tab)[2] == "36 of 37 atoms"
}

test "two tabs that fire at once keep each other's stars" {
  (first, second) = (open_game(), open_game())
  open_puzzle(second, 5)
  set_gun(first, 70, 0, 2)
  set_gun(second, 45, 0, 7)
  first.click("Fire")
  second.click("Fire")
  first.reload()
  expect stars(first, 1) == 3 and stars(first, 5) == 3
}

test "the game goes on when nothing can be saved" {
  tab = open_game()
  tab.set_storage_full(true)
  fire_and_watch(tab, gap_filler)
  expect verdict(tab) == ["Flawless in 1 shot! Par is 1."]
}
