import ./point { Point }
import ./samples { miss, push, titled }
import ./tampering { Tampering, tampered }

fn titles(library: Library) -> List<Text> { library.entries.map(entry => entry.puzzle.title) }
fn read(text: Str) -> Library { Library.from_saved(text) else panic("it can't be read") }

// "B" is the newer, and both have been solved, in one shot and in two.
fn played_twice() -> Library {
  var library = Library()
  start = Cluster.exactly(titled("A").atoms)
  for (title, cluster) in [("A", start.after(miss).after(push)), ("B", start.after(push))] {
    library.add(titled(title))
    library.keep(titled(title).identity(), cluster)
  }

  library
}

test "links are one puzzle just if they have the same title, goal, atoms and par" {
  first = Challenge { ..titled("A"), solution: [miss, push] }
  var library = Library()
  library.add(first)
  library.add(Challenge { ..first, solution: [push, miss] })
  library.add(Challenge { ..first, chosen_par: 2 })
  library.add(Challenge { ..first, solution: [push], chosen_par: 2 })
  expect library.entries == [fresh(first)]

  others = [
    Challenge { ..first, title: "a" },
    Challenge { ..first, goal: 36 },
    Challenge { ..first, atoms: first.atoms.map(atom => atom.plus(Point { x: 1, y: 0 })) },
    Challenge { ..first, solution: [push] },
    Challenge { ..first, chosen_par: 3 },
  ]

  for other in others { library.add(other) }
  expect library.entries.map(entry => entry.puzzle) == others.reversed() + [first]
}

test "removing a puzzle forgets its stars, and leaves the other's" {
  var library = played_twice()
  expect read(json.encode(library)) == library
  library.remove(titled("A").identity())
  library.add(titled("A"))
  expect titles(library) == ["A", "B"] and library.entries.map(entry => entry.best) == [none, 1]
}

test "a puzzle that two lists have is joined in its first place, as the copy that has got further" {
  (played, start) = (played_twice(), Cluster.exactly(titled("A").atoms))
  var newer = Library()
  for title in ["A", "C", "B"] { newer.add(titled(title)) }
  expect Library.joined([played, newer]).entries == [fresh(titled("C"))] + played.entries
  expect titles(Library.joined([newer, played])) == ["B", "C", "A"]

  var begun = copy newer
  begun.keep(titled("C").identity(), start.after(miss))
  begun.keep(titled("A").identity(), start.after(push))
  joined = Library.joined([played, newer, begun])
  expect joined.entries.map(entry => (entry.cluster.fired, entry.best))
    == [(1, none), (1, 1), (1, 1)]
}

test "a damaged cluster starts afresh, with its stars, and any other is kept" (
  kind: Tampering,
  seed: u64,
) {
  before = played_twice()
  written = tampered(kind, seed)
  after =
    read(json.encode(before).replace(json.encode(before.entries[1].cluster), json.encode(written)))

  expect after.entries[0] == before.entries[0] and not after.has_lost_shared_puzzle
  if written.is_damaged() {
    expect after.entries[1] == Entry { ..fresh(titled("A")), best: 2, was_damaged: true }
  } else {
    expect json.encode(after.entries[1].cluster) == json.encode(written)
    expect not after.entries[1].was_damaged
  }

  expect read(json.encode(after)) == after
}

test "a puzzle whose start is damaged is dropped, and costs no other" {
  before = played_twice()
  sound = json.encode(before.entries[0])
  chosen = Entry { ..before.entries[0], puzzle: Challenge { ..titled("B"), chosen_par: 1 } }
  first_x = `"x":` + "{titled("B").atoms[0].x}"
  spoiled = each(
    "null",
    json.encode(before.entries[1]),
    sound.replace(first_x, `"x":90000`),
    sound.replace(first_x, `"x":1e400`),
    sound.replace(`"goal":37`, `"goal":0`),
    json.encode(chosen).replace(`"chosen_par":1`, `"chosen_par":41`),
    json.encode(chosen).replace(`"chosen_par":1`, `"chosen_par":"few"`),
    json.encode(chosen).replace(json.encode([push]), json.encode([miss, push])),
    sound.replace(`"title":"B"`, `"title":""`),
    sound.replace(json.encode([push]), "[]"),
    sound.replace(json.encode(titled("B").atoms), json.encode(before.entries[0].cluster.atoms)),
  )

  after = read(json.encode(before).replace(sound, spoiled))
  expect after.entries == [before.entries[1]] and after.has_lost_shared_puzzle
}

expect ["", "[]", "\{}", `{"entries":7}`].all(
  text => read(text) == Library { has_lost_shared_puzzle: true }
)
