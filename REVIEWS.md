# Reviews

## 2027-01-09, of commit 683eb02

A shot is (direction, off center, speed), and "the miss" is (0, 6.0, 9).

### Bugs, worst first

**1. Links that are opened together lose each other's puzzles, with no sentence.**

- **Input:** make a puzzle from "Buried", solve it by (90, 0, 5), and copy its link under the titles
  "Pupil 1" to "Pupil 5". In another browser, open all five in new tabs at once, as "Open all" does
  for a folder of bookmarks. I did it in a real Chromium, by DevTools' `Target.createTarget`, with no
  pause between the tabs.
- **Right answer:** each tab shows its own puzzle, and "Shared puzzles" lists all five. README.md
  says that a link works in a new tab, that its puzzle joins the list, and that opening a puzzle
  changes no other.
- **What it did:** the list had four. The other tab showed "One gap", with no sentence, and with the
  link gone from its address, so a reload can't bring it back. Of eight runs each, a puzzle was lost
  in one with two links, four with three, and seven with five. With ten links, every run lost four or
  five, and some tabs went to "One gap" even though their puzzle was in the list.
- **Limits:** nothing was lost with five tabs 100 ms apart, and a puzzle that was in the list already
  kept its stars. The test "links that are opened in two tabs at once are both kept" doesn't catch it.

**2. An edit can stop before the atoms have settled, and color a seam that wouldn't last.** This is
minor: it followed 20 of about 11,000 random edits, and 19 of those were the two cases here, or close
to them.

- **Input:** make a puzzle from "Moth-eaten", and remove the second atom from the left in the third
  row. Or make one from "From a seed", and remove the middle atom.
- **Right answer:** "No seams" in both. README.md says that the atoms come to rest after an edit, and
  flaws are to be judged after cooling. Left alone, as `left_alone` in rest.tests does it, both
  clusters end with no seam. editing.tests allows an atom to move 0.0025 widths in that time.
- **What it did:** both say "4 atoms on a seam". Left alone, an atom moves 0.79 widths in the first,
  and 0.21 in the second. So the maker is shown a flaw that needs no mending: in a try of the first,
  (135, 0, 1) lands gently on the far side, and the seam is gone.

### For the owner to decide

Each of these is as README.md says, and could hurt a user.

- **Should a par below the maker's own solution give a link?** Solve "Buried" by two misses and
  (90, 0, 5), and choose 2. The par is taken, but "Copy link" is disabled, with a sentence. The par
  ticket allows any par from 1 to 40, and the one before it says that every link can be solved within
  its par.
- **Should a later link's shorter solution replace the first's?** Open that three-shot link with its
  par of 3, and then one that's solved in one shot with 3 chosen. They're one puzzle, so the page
  still says "Its maker solved it in 3 shots".
- **Should a stray click and a reload cost the solution?** Remove an atom from a solved draft, and
  reload. Undo is gone, and filling the same spot doesn't restore the very same atoms. The page says
  "Solve it again, or restore them", though only the first can still be done.
- **Should the player be told when the nine's save can't be read?** Change its `last_opened` to "x",
  and reload. All the stars and clusters of the nine are gone, with no sentence. An unreadable draft
  or list gets one.

### What else was tried, and held

In a real Chromium, on the built site:

- The Par field with 40, 41, nothing, signs, spaces, decimals and a full-width digit.
- Titles that are blank, invisible, right to left or 40 wide letters, through a link and into the
  list, at 1,280 and 375 pixels.
- Shortcuts behind dialogs, storage that's full or blocked, and typing and firing while a second tab
  is in the workshop.
- Four hard shots with and without Wasm, which left the same save.
- A link of 110 atoms and 40 shots, which opened in 1.6 seconds, and a list of 151 such puzzles, which
  loaded in 0.4.

In a native build of the rules, about 34,000 random shots among those edits. No shot or edit left a
damaged cluster or panicked, and after no shot did an atom go on to move 0.02 widths.

No other browser was tried, and nor was a touch screen.
