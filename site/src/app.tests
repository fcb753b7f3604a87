import test_tabs { css, open_tab }
import ./player { goals, hue_at, open_puzzle }
import ./flaws

with test_tabs

test "the first puzzle has one hole, which is painted where the atom is missing" {
  tab = open_tab("/")
  expect tab.texts(css("h2")) == ["One gap"]
  expect goals(tab) == ["1 hole to fill", "No seams", "36 of 37 atoms"]
  expect hue_at(tab, 2.56, -0.89) == "pink"
  expect hue_at(tab, -2.44, -0.89) == "blue"
  expect hue_at(tab, 4.0, 2.0) == "dark"
}

test "the atoms on a seam are amber, and the others are blue" {
  tab = open_tab("/")
  open_puzzle(tab, 5)
  expect goals(tab) == ["No holes", "10 atoms on a seam", "42 of 42 atoms"]

  atoms = Puzzle.seam.start().atoms
  on_seam = flaws.find(atoms).seam_atoms
  for index, atom in atoms {
    hue = hue_at(tab, atom.vector().x + 0.12, atom.vector().y + 0.12)
    expect hue == (if on_seam.has(index) { "amber" } else { "blue" })
  }
}
