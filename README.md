# One Atom at a Time

This is a game for students who have heard that crystals build themselves, and it lets them feel how
fussy that is. You fire single atoms at a tiny crystal. Gentle shots fill its gaps, and hard ones
heat it, so that its rows can slip into place. Nothing tells the atoms to make rows: they only
attract at a distance and repel up close. There are nine puzzles, and you can make more and hand
them on as links.

## Run it, and solve the first puzzle

The game is a web page that's written in Stet. To serve it, you need Stet and Node 22.15 or later.

1. Run `stet run --watch` in this folder.
2. Open http://127.0.0.1:8080 in Chromium. A first visit shows "One gap", a blue crystal with a pink
   hole in its right edge, and says "1 hole to fill".
3. Click the middle of the pink hole. The gun swings around to face it, at a gentle speed of 2.
4. Press **Fire**. The atom drifts in and sticks. Once the crystal has cooled, the page says
   "Flawless in 1 shot! Par is 1.", and gives you three stars.

`stet release` writes a site that you can host to site/dist.

## Playing

After each shot cools, the page colors the *holes* pink and the misaligned *seams* amber. A puzzle
is solved by a crystal that has neither flaw, and has at least its *goal* of atoms. Solving it
within its *par* of shots earns three stars. The chamber holds 150 atoms.

- **To fire,** press on your target, pull back and let go. A longer pull is a faster shot. Moving
  back to the target calls it off. So does Escape, or any change of puzzle or cluster, and those put
  the gun back as it was. The sliders can set up any shot too, and so can the keys that "How it
  works" lists.
- **Undo** is free, and takes back **Start over** too, which doesn't ask first. **Redo**, or Y,
  brings back what Undo took, a step at a time and with no film, until a shot or Start over clears
  it. Each puzzle has its own Undo and Redo. They last through a look at another puzzle, but not
  past a reload or another tab's move in that puzzle.
- **Hint** is free too. It tries shots on a copy, and aims the gun at the best. Its answer ends a
  replay, and is dropped if it arrives during a shot or a pull, or after the cluster has changed.
- **Replay** shows the last shot slowly, or you can scrub through it under the curve of its heat. In
  a film or a replay, the view follows the atoms that stay, so that they're always in the picture.
- **To see why an atom or a hole has its color,** hover over it, tap it, or step to it with N and P,
  which go to the flaws first. The page shows the neighbors that it was judged by, and a sentence.

That sentence is shown under a verdict too, and takes the place of a hint's message or "The chamber
is full" until nothing is picked. Pressing Hint, or its answer, takes the line back until the next
pick. What a finger has tapped stays picked until the next press in the chamber, Escape, N or P, or
a change of cluster or puzzle. A tap also aims the gun, unless it ends a film, when it does nothing
else. It doesn't fire, but a finger that slips by 0.7 *widths* of an atom has pulled.

The rest of a double click or tap that began outside the chamber, such as one that closes a dialog,
does nothing there or in the workshop. That's any press within half a second and 40 pixels of it.

### How a shot is judged

The same shot at the same cluster always has the same result, which is worked out in full before its
film is shown. A miss moves no atom. A hit goes on until the cluster is *at rest*: the atoms are
still, the forces on them cancel, none is perched on just one other, and no free atom is heading for
the rest.

The cluster is then the largest piece that's left, or of equal pieces, the one with the earliest
atom. Atoms fired always equal those added plus those lost. *Added* is how much the cluster has
grown, and is negative if more atoms were knocked out than stuck. *Lost* counts those that flew off
and those knocked out.

Flaws come from each atom's actual *neighbors*, which are the atoms whose centers are less than 1.25
widths from its own.

- An atom is **on a seam** if two of its neighbors are more than 10° from a multiple of 60° apart.
- A **hole** is an empty spot that touches four atoms or more, or that touches three and is walled
  in on all six sides. A spot is empty if no atom's center is within 0.8 widths, and it touches
  those within 1.25. So a step in an edge isn't a flaw, and nor is a shallow dent that's two atoms
  wide.
- Pink says "fill this", so a tight ring or a loose dent beside a seam may have no mark, so long as
  its cluster doesn't count as solved.

## Making and sharing a puzzle

1. **Make a puzzle** copies the open puzzle's cooled cluster and its goal into the *draft*, and
   opens the workshop. During a film, that's the cluster that the shot leaves. There's one draft, so
   replacing it asks first, and forgets its title, its par, its solution and this tab's Undo.
   **Workshop** goes back to it.
2. **Click or tap** within half a width of an atom to remove it, or else of an *open spot* to fill
   the nearest. Those are the holes, and the empty spots that make an even triangle with two
   neighbors. Spots within 0.3 widths of each other are shown as one. N and P step through them and
   the atoms, and X fills or removes. A drag, or a touch with two fingers, edits nothing.
3. **Try it** plays the draft with no stars, unless it's solved already. The *solution* is the first
   of the shortest runs that have solved it, in 40 shots at most. Misses count, and shots taken back
   don't.
4. **Copy link** needs a solution that's within par. The link holds the title, goal, atoms, solution
   and any chosen par after its "#", in under 2,000 characters.

After an edit the atoms come to rest with no heat, are nudged in case they're only balanced, and are
centered. If they'd then be [damaged](#damage), the edit is refused with the reason. Undo and Redo
step through edits, and leave the title, goal and par alone.

Changing the atoms or the goal restarts the try, Undo included, and sets the solution aside. It
returns if the same goal and the very same atoms are restored before another is found. Undo gives
those atoms back, and refilling a spot may not.

The workshop has three fields. Text that breaks a field's rule leaves it as it was before the
typing.

- **The title** has 1 to 40 Unicode characters, counted as code points, and is taken as it's typed.
- **The goal** is 1 to 150 atoms, and is taken at Enter or on leaving its field.
- **The par** is the solution's length while its field is empty, as it is in a new draft. Otherwise
  it's the number there, from 1 to 40, which is taken as the goal is. Choosing it changes no atom,
  try or solution, and it stays through edits, a new goal and a new solution. A par that's below the
  solution's length is kept too, and the workshop says to solve it in fewer shots or raise the par.

### Opening a link

A link works in a new tab, or pasted into an open one. Its puzzle has to be *fair*: it starts
undamaged and unsolved, and its shots leave it solved within par, with none fired at a full chamber.
The page checks that by firing them, and goes on working meanwhile. That takes about a second and a
half for 40 shots at 110 atoms. A link is refused with a sentence if it's unfair, is cut short or
unreadable, or breaks a limit above. Either way it's then taken out of the address, so a reload
shows whatever was last open.

The puzzle joins **Shared puzzles**, newest first, and plays like the nine, with no "Next puzzle".
Its stars go by the link's par. The page says how many shots the maker took, and lists them once
it's been solved. Links with the same title, goal, atoms and par are one puzzle, whether or not the
par was chosen. It keeps its place in the list and the first link's shots. Any number of links can
be opened at once, and are listed in no particular order, which is the same in every tab.

**Remove** asks first, and forgets the puzzle and its stars. Any tab that's on it goes to puzzle 1.
Making, opening, playing or removing a puzzle changes no other.

## What's saved

The browser keeps your stars, each puzzle's cluster, the shared puzzles, and the draft with its
solution and its try. All its tabs share them, and don't erase each other's work if they take turns.
The nine, the draft, each link's puzzle and the note of which puzzle was open are saved apart, so a
save that can't be read at all costs only what's in it, and gets a sentence until that's dismissed.
If it's the nine's, it's set aside whole, stars included. The nine then start afresh, except in a
tab that was already open, which keeps what it had.

Older links and saves open as the same puzzles, with the same pars and stars, and shots that came to
rest end where they did. One from before a par could be chosen has none chosen, and a draft with
none chosen still gives that very link. A list of shared puzzles that was saved in one piece stays
so.

### Damage

A cluster is *damaged* if its counts don't balance, it has fired or knocked out more than
1,000,000,000 atoms, it has no atoms or more than 150, it isn't one piece, two centers are less than
0.8 widths apart, or one is over 150 widths from the middle of the chamber. So is one that can't be
read as a cluster, in a save that's otherwise readable. Any other is judged as it was saved, at rest
or not. Damage costs only the thing that it's in, with a sentence, even in a save that another tab
writes.

- A puzzle or a try whose cluster is damaged starts afresh, and says why whenever it's open, until
  the next move there. All stars are kept.
- A damaged solution is dropped. Its shots, and those of a try that has up to 40, are fired again on
  entering the workshop or the try.
- A draft or a shared puzzle is dropped if its start is damaged. That takes in its title, goal and
  par, and a shared puzzle's shots, which can't outnumber its par.

## Known limits

- In a wide chamber, a tap that slips a few pixels fires.
- A tab keeps its Undo if another replaces the draft by one with the same atoms.
- After a damaged solution is dropped, a solved try may wrongly say "But 40 is the most that can be
  shared."
- When an edit widens the chamber under a still mouse, the sentence may promise an edit that a click
  doesn't make.
- A link with a full stop after it is refused.
- A hint can be slow at a long thin crystal.
- Stet's pages are experimental, and this one has only been tried in Chromium. It needs WebAssembly,
  and is blank in a browser that has none.
- A browser has no lock on its storage, so if two tabs make moves within a few milliseconds, one can
  be lost.
- Coming to rest stops after 60,000 steps, which keeps a shot under a second, and the flaws are then
  judged anyway. The longest crystals that shots grow have needed under 50,000. Only a single file
  of over 100 atoms is known to run out, which takes a link or a save that was written by hand.
- An older link or solution may have a shot that was cut short at a long thin crystal. That shot now
  ends at rest, so they hold only if they still solve their puzzle.
- Positions are rounded to 0.001 widths, so a flaw that's right at a limit of angle or distance can
  fall on either side of it.
- A saved shared puzzle's shots aren't fired again, so a hand that edits the save can make them
  wrong.

## What's proved, and what's only tested

`stet prove` checks the proofs, and `stet test` runs the tests, for which it needs Chromium. The
proofs are about the game's rules, one move at a time. They say nothing about a call that panics, as
one would on coordinates of millions of widths, or about one that never ends.

**Whatever isn't called proved or checked here is only tested.** That includes the physics, all that
the page draws, says and saves, sharing between tabs, and older links and saves.

### Shots

- **Proved:** the sum of atoms fired, added and lost, and which piece stays. A shot neither makes
  nor destroys an atom, and those that stay keep their order and their places, apart from one shift.
  The last stage of a shot or an edit ends only when the game's test of rest passes, or at the limit
  of steps. A film leads to the cluster that a hint foresees, and a hint that's found brings its
  cluster nearer to solved, by the search's own rough measure.
- **Checked by the compiler:** firing can't use the clock, random numbers or the window.
- **Only tested:** that a shot repeats exactly, that the shift centers the cluster, that hits and
  edits go through that last stage, and that the test of rest is right. Left alone for four more
  shots' time, no atom moves 0.0025 widths, or 0.005 in a fresh puzzle or a long thin crystal.

### Flaws and stars

- **Proved:** which atoms are neighbors, which are on a seam, and when the marks make a puzzle
  solved. Every pink mark is on a hole, and no two are within 0.8 widths. A hole that makes an even
  triangle with two neighbors has a mark within 0.8 widths. A best score, which gives the stars, is
  only set by solving its puzzle, and no later shot makes it worse.
- **Only tested:** that the proof's squared cosines mean 10°, that the hints solve all nine within
  par, and that other holes are found. In strained clusters, a gap that touches four atoms has a
  colored flaw within 2.5 widths. If it has 0.9 widths of room, and is inside the cluster or has
  four atoms within 1.1, it has a pink mark within 1.25.

### The workshop and links

- **Proved:** whether a click picks an atom, a spot or nothing, and which run becomes the solution.
  What a change of atoms or goal does to the draft. That a chosen par changes nothing else in the
  draft, outlasts such a change, a move or a dropped try or solution, and never makes a solution
  count as damaged.
- **Proved, of links:** when a draft can be shared, and that its link reads back as its very title,
  goal, par, atoms and solution, with at most 1,600 characters after the "#". A new try and a new
  shared puzzle start with those atoms. A link that can be read, and breaks no limit, passes its
  check exactly when it's fair, so its shots earn three stars.
- **Checked on every edit:** that it leaves no damage.
- **Only tested:** where the open spots are, that the nearest is picked, and that an edit changes
  just that. That a run's shots are the ones that led to its cluster. That a link which is cut short
  can't be read, and that no link makes the check panic.

### Saves

- **Proved, of damage:** the check of atoms and counts passes exactly those within the limits above,
  and no draft, try or shared puzzle is read back without passing it. Nor is a shared puzzle with
  more shots than its par. Once the nine's save has been split up, just its damaged clusters are
  dropped and noted, and no stars change.
- **Proved, of other puzzles:** a move in one of the nine changes no other. Nor does adding,
  removing or playing a shared puzzle within one saved list, and a move doesn't bring back one
  that's been removed. Joining the lists loses no puzzle or best score, and takes each just as one
  list has it.
- **Checked as a save is read:** that each cluster's counts balance.
- **Only tested:** splitting a save, that no number in one stops the page, and that playing never
  makes a damaged cluster. That opening a link costs nothing that another tab is doing at that
  moment, and that a move which was meant for a removed puzzle doesn't land in puzzle 1.

## The code

It's all in site/src.

| | |
|-|-|
| The rules | `physics` moves atoms, `impact` plays out a `shot`, `bonds` and `flaws` judge the result, and `cluster` keeps the books. They measure by `point` and `vector` |
| The game | `puzzles`, `place`, `grains`, `progress`, `damage` and `advice` |
| Making and sharing | `editing` and `draft` make a puzzle, `challenge` checks it, `link` writes it, and `library` holds the shared ones |
| What's shown | `scene`, `film`, `sights` and `inspect` work it out, and `paint` and `gun` put it on the canvas |
| Saving | `saves` is the one door to storage. Behind it, `library_storage` gives each link a key of its own |
| Input | `pointer` judges each press, `hand` turns a pull into a shot, and `keys` has the shortcuts |
| The rest of the state | `game`, `projector`, `lens`, `coach`, `workshop`, `audit` and `arrival` |
| The views | `app`, `chamber`, the panels around it, and the dialogs `help` and `catalog` |

The tests of x.stet are in x.tests. The other test files are these.

| | |
|-|-|
| Helpers | `player` and `maker` work the page, `stored` reads and edits its saves, `samples` has clusters, shots and links, and `tampering` has damaged clusters |
| Physics | `rest` leaves clusters alone, and `strain` looks for flaws in strained ones |
| Playing | `redo`, `tapping`, and `remarks` for the line under the chamber |
| The workshop | `trial` tries a draft, and `par` chooses its par |
| Saving | `keeping` for reloads and tabs that take turns, `together` for tabs that save at once, `apart` for one puzzle's effect on another, and `legacy` for older links and saves |

The crystal is a flat toy of a real one. The pair energy is 1/r¹⁶ − 2/r⁸, and cooling is friction on
the atoms that touch. The last ringing, which is too faint to see, is ended by stopping them at the
bottom of each swing, in longer steps if it goes on for long. The push between two atoms stops
growing at 0.7 widths, which only matters to a start that was packed by hand.

The page uses Stet's look, tabs, dialog, shortcuts, toasts, icons and extra/undo. It leaves out
extra/gestures, which is for panning and pinching, since a slingshot has to ignore a second finger.
It leaves out tooltips too, since an atom on a canvas isn't an element, and extra/data_table, since
the shared puzzles are a list in one fixed order. A notice of damage isn't a toast, since it has to
outlast a reload, and a refused link's is shown beside those. The shared puzzles don't use
storage.records, which loads after the page has opened, and can't be read again before a move.
