# Reviews

## 2027-01-09, of commit 683eb02

A shot is (direction, off center, speed), and "the miss" is (0, 6.0, 9).

### Bugs, worst first

**1. Links that are opened together lose each other's puzzles, with no sentence.**

- **Input:** make a puzzle from "Buried", solve it by (90, 0, 5), and copy its link under the titles
  "Pupil 1" to "Pupil 5". In another browser, open all five in new tabs at once, as "Open all" does
  for a folder of bookmarks. I did it in a real Chromium, by DevTools' `Target.createTarget`, with no
  pause between the tabs.
- **Right answer:** each tab shows its own puzzle, and "Shared puzzles" lists all five. README.md
  says that a link works in a new tab, that its puzzle joins the list, and that opening a puzzle
  changes no other.
- **What it did:** the list had four. The other tab showed "One gap", with no sentence, and with the
  link gone from its address, so a reload can't bring it back. Of eight runs each, a puzzle was lost
  in one with two links, four with three, and seven with five. With ten links, every run lost four or
  five, and some tabs went to "One gap" even though their puzzle was in the list.
- **Limits:** nothing was lost with five tabs 100 ms apart, and a puzzle that was in the list already
  kept its stars. The test "links that are opened in two tabs at once are both kept" doesn't catch it.

**2. An edit can stop before the atoms have settled, and color a seam that wouldn't last.** This is
minor: it followed 20 of about 11,000 random edits, and 19 of those were the two cases here, or close
to them.

- **Input:** make a puzzle from "Moth-eaten", and remove the second atom from the left in the third
  row. Or make one from "From a seed", and remove the middle atom.
- **Right answer:** "No seams" in both. README.md says that the atoms come to rest after an edit, and
  flaws are to be judged after cooling. Left alone, as `left_alone` in rest.tests does it, both
  clusters end with no seam. editing.tests allows an atom to move 0.0025 widths in that time.
- **What it did:** both say "4 atoms on a seam". Left alone, an atom moves 0.79 widths in the first,
  and 0.21 in the second. So the maker is shown a flaw that needs no mending: in a try of the first,
  (135, 0, 1) lands gently on the far side, and the seam is gone.

### For the owner to decide

Each of these is as README.md says, and could hurt a user.

- **Should a par below the maker's own solution give a link?** Solve "Buried" by two misses and
  (90, 0, 5), and choose 2. The par is taken, but "Copy link" is disabled, with a sentence. The par
  ticket allows any par from 1 to 40, and the one before it says that every link can be solved within
  its par.
- **Should a later link's shorter solution replace the first's?** Open that three-shot link with its
  par of 3, and then one that's solved in one shot with 3 chosen. They're one puzzle, so the page
  still says "Its maker solved it in 3 shots".
- **Should a stray click and a reload cost the solution?** Remove an atom from a solved draft, and
  reload. Undo is gone, and filling the same spot doesn't restore the very same atoms. The page says
  "Solve it again, or restore them", though only the first can still be done.
- **Should the player be told when the nine's save can't be read?** Change its `last_opened` to "x",
  and reload. All the stars and clusters of the nine are gone, with no sentence. An unreadable draft
  or list gets one.

### What else was tried, and held

In a real Chromium, on the built site:

- The Par field with 40, 41, nothing, signs, spaces, decimals and a full-width digit.
- Titles that are blank, invisible, right to left or 40 wide letters, through a link and into the
  list, at 1,280 and 375 pixels.
- Shortcuts behind dialogs, storage that's full or blocked, and typing and firing while a second tab
  is in the workshop.
- Four hard shots with and without Wasm, which left the same save.
- A link of 110 atoms and 40 shots, which opened in 1.6 seconds, and a list of 151 such puzzles, which
  loaded in 0.4.

In a native build of the rules, about 34,000 random shots among those edits. No shot or edit left a
damaged cluster or panicked, and after no shot did an atom go on to move 0.02 widths.

No other browser was tried, and nor was a touch screen.

## 2027-01-09, a second review, of commit 87dbb84

This one looked where the first didn't: at a touch screen, long thin clusters, and the second half of
a double click. A *needle* is what "From a seed" becomes when (0, 0, 1) is fired again and again.

### Bugs, worst first

None loses stars or a save.

**1. In a wide chamber, a slightly unsteady tap fires a shot.**

- **Input:** on a touch screen 375 pixels wide, fire (0, 0, 1) 103 times in "From a seed". Tap the
  middle of the needle, and let the finger slip 4 pixels before it lifts.
- **Right answer:** nothing is fired. README.md says that a tap never fires. On the fresh seed, a
  slip of 14 pixels is still a tap, and the workshop allows 12 at any scale.
- **What it did:** "104 fired = 104 added + 0 lost". It's the same in a shared puzzle made from that
  needle, where the shot counts against par unless it's undone. There a slip of 16 pixels fired at
  speed 5, and a mouse that moved 8 pixels in a click fired too, in a window 1,280 wide.

**2. A needle that's hit from the side is judged before it has come to rest.**

- **Input:** in "From a seed", fire (0, 0, 1) 50 times, and then (136, 1.2, 9).
- **Right answer:** "No seams", and so "Flawless in 51 shots!". That's how these atoms end when
  they're left alone, as `left_alone` in rest.tests does it. SPEC.md has flaws judged after cooling.
  README.md allows that a shot may run out of steps, but also says that no atom then moves 0.0025
  widths after a hit.
- **What it did:** "1 atom on a seam", and no verdict. Left alone, an atom moves 0.95 widths. One more
  (0, 0, 1), at the tip, clears the seam.
- **Limits:** after 3,600 random shots at needles of 52 to 97 atoms, an atom went on to move over 0.1
  widths in 195, and the count of flaws changed in 40. With 70 shots and then (51, −2.8, 5), a needle
  that's still visibly bent is "Flawless". Clusters grown by random shots were all at rest.

**3. A double click on a dialog's button edits the draft behind it.**

- **Input:** with a draft already there, open "Moth-eaten" in a window of 1,280 by 800. Press "Make a
  puzzle", and double-click "Replace it".
- **Right answer:** the draft is an exact copy, with 57 atoms and 4 holes. The page does drop the rest
  of a double click on "Try it", which would land on "Start over".
- **What it did:** the draft has 56 atoms and 5 holes, with no sentence. Likewise, in the workshop of
  "Buried" solved by (90, 0, 5), open "Shared puzzles" and double-click "Back to the lab". At 1,920 by
  1,080 that removed an atom, and the link was gone. So it was after a double tap at 390 by 844 or 768
  by 1,024. It takes Undo to get it back, and a reload forgets that.

**4. After a hint finds nothing, the page won't say why an atom or a hole has its color.**

- **Input:** in "The well", fire (220, 0, 7), (2, 0, 2) and (264, 0, 2). The last two are what Hint
  gives. Press Hint again, and then tap an atom, hover over it, or press N.
- **Right answer:** the sentence about what was picked, as README.md says. After a reload, N gives
  "This is a hole, with 6 atoms around it."
- **What it did:** it goes on saying "None of the shots that were tried helps", even after Escape or a
  look at another puzzle. A hint that did find a shot hides N's sentence too, until the gun is moved.

**5. Minor, and each seen on the page:**

- **A replaced draft keeps its Undo in another tab.** Make a puzzle from "Buried", and remove the
  middle atom. In a second tab, press "Try it", "Make a puzzle" and "Replace it". README.md says that
  this forgets the Undo, but Z in the first tab takes the new draft from 35 atoms to the old one's 36.
- **A try of one shot is told that it's too long.** Solve a draft of "Buried" by (90, 0, 5), change
  the saved solution's speed to 1, reload, and press "Try it". The solution is rightly dropped, but
  the try says "Flawless in 1 shot! But 40 is the most that can be shared."
- **The workshop can promise an edit that a click doesn't make.** In a draft of "Moth-eaten", click
  the middle of the open spot at the left end of the sixth row. The chamber widens. With the mouse
  kept still, the page says "A click or X removes it", but a click removes nothing.

### For the owner to decide

- **Should a browser with no WebAssembly get a sentence?** In Chromium with `--js-flags=--jitless`,
  which turns it off, the page is blank. README.md doesn't say that it's needed.
- **Should the lesson of "The seam" say "Gentle shots won't move them"?** (74, −1.4, 3), which the
  slider calls gentle, solves it for three stars. Of every shot within 5 widths of center, 37 at
  speed 3 do, and none at 1 or 2.
- **Should a tap with two fingers edit the draft?** It removes the atom under the second finger, if
  that one lifts first. A pinch and a scroll edit nothing.

### What else was tried, and held

In a real Chromium, on the built site, with its touch emulation where a finger is named:

- Titles with a byte order mark, a NUL, a line separator, a combining accent and `__proto__`, through
  a link and a reload.
- Links with a query, with `index.html`, percent-encoded, with a text fragment or with stray
  characters at the end. Back and Forward after pasting two.
- A tab that was frozen, or left and returned to, while another played its puzzle.
- Keys after the focused button was disabled, and a screen 320 pixels wide.
- A shot calls none of the browser's own sines, powers or logarithms, which may differ by browser.

In a native build of the rules, about 21,000 random shots, with 80 runs of up to 200 that could fill
the chamber. None left a damaged cluster, panicked or took over 0.2 seconds. After one random shot,
following the hints solved the puzzle in 206 of 216 runs, and ended with no hint in the others.

No other browser was tried, and nor was a physical touch screen.
