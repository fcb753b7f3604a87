# One Atom at a Time

A game about how fussy crystals are. Fire single atoms at a tiny one: gentle shots fill its gaps, and
hard ones heat it, so that its rows can slip into place. After each shot cools, the page colors the
holes pink and the misaligned seams amber. There are nine puzzles, and each is solved by a crystal
that has no flaws and enough atoms. Players can make more, and hand them on as links.

Nothing tells the atoms to make rows. They only attract at a distance and repel up close.

It's written in Stet, whose pages are experimental, and it has only been tried in Chromium. It needs
WebAssembly, and is blank in a browser that has none.

    stet run --watch    # serves it at http://127.0.0.1:8080, and needs Node 22.15 or later
    stet test           # the page's tests need Chromium
    stet prove
    stet release        # writes the site to site/dist

## Playing

- **Press on your target, pull back and let go.** A longer pull is a faster shot. Moving back to the
  target calls it off. So does Escape, or any change of puzzle or cluster, and those put the gun
  back as it was. The sliders and the keys can set up any shot too.
- **Hover over an atom** to see the neighbors that it was judged by. N and P step through the holes
  and atoms too, with the flaws first.
- **Tap an atom or a hole** with a finger, without pulling, to see the same. That stays until the
  next press in the chamber, Escape, N or P, or a change of cluster or puzzle. A tap aims too, and
  doesn't fire unless the finger slips by 0.7 widths. One that ends a film does nothing else.
- **The sentence about what's picked** is shown under a verdict too. It takes the place of a hint's
  message or "The chamber is full" until nothing is picked. Pressing Hint, or its answer, takes that
  line back until the next pick, and the answer ends a replay.
- **Replay** the last shot slowly, or scrub through it under the curve of its heat. In a film or a
  replay, the view follows the atoms that stay, so that they're always in the picture.
- **Undo** is free, and takes back Start over too, which doesn't ask first. **Redo**, or Y, brings
  back what Undo took, a step at a time and with no film. A shot or Start over clears it.
- **Hint** is free too. It tries shots on a copy, and aims the gun at the best.

The rest of a double click or tap that began outside the chamber, such as one that closes a dialog,
does nothing there or in the workshop. That's any press within half a second and 40 pixels of it.

The browser keeps your stars and each puzzle's cluster, and all its tabs share them. Each puzzle has
its own Undo and Redo, which last through a look at another puzzle, but not past a reload or another
tab's move in that puzzle. The chamber holds 150 atoms.

## Making a puzzle

- **Make a puzzle** copies the open puzzle's cooled cluster and its goal into the *draft*, and opens
  the workshop. During a film, that's the cluster that the shot leaves. There's one draft, so
  replacing it asks first, and forgets its title, its par, its solution and this tab's Undo. **Workshop**
  goes back to it.
- **The title** has 1 to 40 Unicode characters, counted as code points, and is taken as it's typed.
  **The goal** is 1 to 150 atoms, and is taken at Enter or on leaving its field. Anything else leaves
  them as they were before the typing.
- **The par** is the solution's length while its field is empty, as it is in a new draft. Otherwise
  it's the number there, from 1 to 40, which is taken as the goal is. A chosen par stays through
  edits, Undo, Redo, a new goal and a new solution, and choosing it changes no atom, try or solution.
- **Click or tap** within half a width of an atom to remove it, or else of an *open spot* to fill the
  nearest. Those are the holes, and the empty spots that make an even triangle with two neighbors.
  Spots within 0.3 widths of each other are shown as one. N and P step through them and the atoms,
  and X fills or removes. A touch with two fingers edits nothing.
- **After an edit** the atoms come to rest with no heat, and are centered. If they'd then be damaged,
  it's refused with the reason. Undo and Redo step through edits, and leave the title and goal alone.
- **Try it** plays the draft with no stars, unless it's solved already. The *solution* is the first
  of the shortest runs that have solved it, in 40 shots at most. Misses count, and shots taken back
  don't. Changing the atoms or the goal restarts the try, Undo included, and sets the solution aside.
  It returns if they're restored before another is found.
- **Copy link** needs a solution that's within par. A lower par is taken and kept, but every link's
  puzzle has to be solvable within its par, so the workshop says to solve it in fewer shots or raise
  the par. The link holds the title, goal, atoms, solution and any chosen par after its "#", in under
  2,000 characters.

## Opening a link

A link works in a new tab, or pasted into an open one. It's refused with a sentence if it's cut short
or unreadable, breaks a limit above, starts damaged or solved, has more shots than its par, or has
shots that don't leave it solved. A shot at a full chamber solves nothing. The link is then taken out
of the address, so a reload shows whatever was last open.

Its puzzle joins **Shared puzzles**, newest first, and plays like the nine, with no "Next puzzle".
Its stars go by the link's par. The page says how many shots the maker took, and lists them once it's
been solved. Links with the same title, goal, atoms and par are one puzzle, whether or not the par
was chosen. It keeps its place in the list and the first link's shots. **Remove** asks first, and
forgets the puzzle and its stars. Any tab that's on it goes to puzzle 1. Links that are opened at the
same moment are listed in no particular order, which is the same in every tab.

The draft, its solution, the try and the shared puzzles are kept, and shared by tabs, as the nine
are. Damage to one costs only that one, with a sentence. A try or a shared puzzle starts afresh, and
a solution is dropped. A draft or a shared puzzle is dropped if its start is damaged, which takes in
its title, goal and par, and a shared puzzle's shots, which can't outnumber its par. The draft and
each link's puzzle are saved apart from the nine and from each other, so a save that can't be read at
all costs only what's in it. A list that an earlier version saved stays in one piece. A link or a
save from before a par could be chosen has none chosen.

## Known limits

- In a wide chamber, a tap that slips a few pixels fires.
- A tab keeps its Undo if another replaces the draft by one with the same atoms.
- After a damaged solution is dropped, a solved try may wrongly say "But 40 is the most that can be
  shared."
- When an edit widens the chamber under a still mouse, the sentence may promise an edit that a click
  doesn't make.
- A link with a full stop after it is refused.
- A hint can be slow at a long thin crystal.

## The rules that it keeps

The proofs are about the game's rules, one move at a time. What the page draws, says and saves is
only tested, and so is sharing between tabs. Any number of links can be opened at once. But a browser
has no lock on its storage, so if two tabs make moves within a few milliseconds, one can be lost.

### Flaws come from each atom's actual neighbors, after cooling

Atoms are neighbors if their centers are less than 1.25 widths apart. An atom is *on a seam* if two
of its neighbors are more than 10° from a multiple of 60° apart. A *hole* is an empty spot that
touches four atoms or more, or that touches three and is walled in on all six sides. So a step in an
edge isn't a flaw, and nor is a shallow dent that's two atoms wide. A spot is empty if no atom's
center is within 0.8 widths, and it touches those within 1.25.

Pink says "fill this", so a gap that no atom would fit needn't be pink. A tight ring or a loose dent
beside a seam may have no mark, so long as its cluster doesn't count as solved.

- **Proved:** an atom's neighbors are exactly the atoms that close to it, and it's marked exactly
  when two of them are at a wrong angle. Every pink mark is on a hole, and no two are within 0.8
  widths. Each spot that makes an even triangle with two neighbors is looked at, and if it's a hole,
  there's a mark within 0.8 widths.
- **Only tested:** that the proof's squared cosines mean 10°, and that holes elsewhere are found. On
  perfect lattices, the marks match a count on the grid. In clusters that shots have strained, a
  fine scan looks at the gaps that touch four atoms. One with 0.9 widths of room has a mark within
  1.25 widths if it's inside the cluster, or if four atoms are within 1.1. A tighter gap, or a
  looser dent in the edge, may have none. Each has a colored flaw within 2.5 widths, so that its
  cluster doesn't count as solved.

A shot goes on until the cluster is *at rest*: the atoms are still, the forces on them cancel, none
is perched on just one other, and no free atom is heading for the rest. So does an edit, after which
the atoms are also nudged, in case they're only balanced. A miss moves no atom.

**The limit** is 60,000 steps in that last stage, which keeps a shot under a second. If they run out,
the flaws are judged anyway. The longest crystals that shots grow have needed under 50,000. The only
shape that's known to run out is a single file of over 100 atoms, which takes a link or a save that
was written by hand.

- **Proved:** the last stage of a shot or an edit ends only when the game's test of rest passes, or
  at that limit.
- **Only tested:** that a shot which hits goes through that stage, that an edit does, and that the
  test of rest is right. Left alone for four more shots' time, no atom moves 0.0025 widths after a
  hit or an edit, or 0.005 in a fresh puzzle or a long thin crystal. Positions are rounded to 0.001
  widths, so a flaw that's right at one of the limits above can fall on either side of it.

### Atoms fired equal those added plus those lost

The cluster is the largest piece that's left. *Added* is how much it has grown, and is negative if
more atoms were knocked out than stuck. *Lost* counts those that flew off and those knocked out.

- **Proved:** fired = added + lost for every cluster. A shot neither makes nor destroys an atom, and
  each one either stays or is counted as lost. Those that stay hang together, touch none that's
  lost, and are as many as any group that hangs together. Of equal pieces, the one with the earliest
  atom stays. They keep their order, and the places that the physics gave them, apart from one shift
  of the whole cluster.
- **Only tested:** that those places are where the film ends, and that the shift centers the cluster.

### The same shot at the same cluster has the same result

A shot is worked out in full, in fixed steps, before its film is shown.

- **Checked by the compiler:** firing can't use the clock, random numbers or the window.
- **Proved:** a shot's film leads to the same cluster that a hint foresees for that shot.
- **Only tested:** that a shot repeats exactly, and that the page draws the cluster that the rules
  give, at several frame rates and when the film is skipped.

### A damaged crystal costs only its own puzzle

A saved cluster is *damaged* if its counts don't balance, it has fired or knocked out more than
1,000,000,000 atoms, it has no atoms or more than 150, it isn't one piece, two centers are less than
0.8 widths apart, or one is over 150 widths from the middle of the chamber. So is one that can't be
read as a cluster, in a save that's otherwise readable. That puzzle starts afresh, and says why
whenever it's open, until the next move there. All stars and all other clusters are kept, and the
same goes for a save that another tab writes. Any other cluster is judged as it was saved, at rest or
not. If the nine's save can't be read at all, it's set aside whole, stars included, and a sentence
says so until it's dismissed. The nine start afresh, unless the tab was already open, in which case
it keeps what it had. There's also a sentence if the note of which puzzle was open can't be read.

- **Proved:** once a save has been split into its clusters and the rest, each cluster is kept as it
  was saved unless it's damaged. A damaged one is dropped, and its puzzle is noted as damaged. That
  changes no stars. The check of the atoms and the counts passes exactly those within the limits
  above, and no shared puzzle or try is read back with a cluster that's outside them.
- **Checked at run time:** that a saved cluster's counts balance, as it's read.
- **Only tested:** splitting the save, that the check can't overflow, and that playing never makes a
  damaged cluster. That the largest and smallest numbers in a save don't stop the page, and that
  each save that can't be read gets a sentence.

### A link's puzzle starts unsolved, and can be solved within par

This holds for a chosen par too, so a maker can't share a par that they haven't met.

- **Checked whenever a link is opened,** by firing its shots. That takes about a second and a half
  for 40 shots at 110 atoms, and the page goes on meanwhile.
- **Proved:** a link that can be read, and breaks no limit, passes that check exactly when it's fair.
  That means that its atoms start undamaged and unsolved, and its shots solve it within par, with none
  fired at a full chamber. So those shots earn three stars. A draft can be shared exactly when it has
  a solution, and that's within the par if one was chosen. A shared puzzle with more shots than its
  par is never read back from a save.
- **Only tested:** that the page opens just the puzzles that pass, that a link which is cut short
  can't be read, and that no link makes the check panic.

### A link gives exactly the atoms that its maker started from

- **Proved:** what's shared has the draft's title, goal and atoms, and a solution that was kept for
  those atoms and that goal. Its par is the chosen one, or else that solution's length. Its link
  reads back as just that, with at most 1,600 characters after the "#". A new try and a new shared
  puzzle both start with those very atoms.
- **Only tested:** that the page copies the open cluster exactly, and shows and copies that link.

### Making, opening or removing a puzzle changes no other

Opening a link saves a list of just its puzzle, under a new key, and "Shared puzzles" is all the
saved lists joined. So it overwrites no other tab's puzzles or stars.

- **Proved, of one saved list:** adding a shared puzzle, removing one or playing one changes no
  other's cluster or stars. A move doesn't bring back one that's been removed. Its best score is only
  set by solving it, and a later shot never makes that worse.
- **Proved, of joining the lists:** every puzzle in any of them is in the result, with a best score
  that's at least as good, and each puzzle in the result is just as one of them has it. Reading the
  lists from storage, and writing them back, is only tested.
- **Only tested:** that opening a link costs nothing that another tab is opening, solving or removing
  at that moment, and changes nothing if its puzzle is listed already. The list's order. That none of
  this, and nothing in the workshop, changes the nine, and that the workshop doesn't change a shared
  puzzle. That a move in a tab which slept through a removal doesn't land in puzzle 1.

### The workshop

- **Proved:** a run becomes the solution exactly when its cluster is solved, it has 1 to 40 shots,
  and any solution to those atoms and that goal is longer. Changing the atoms or the goal restarts
  the try, keeps the title, and sets the solution aside. It only counts again with the same goal and
  the very same atoms, which Undo gives back and refilling a spot may not. A click picks an atom
  within half a width, or failing that an open spot as near, or else nothing.
- **Checked at run time:** that an edit leaves no damage, and that a draft, a try or a shared puzzle
  isn't damaged as it's read. It's proved that no damaged atoms get past those checks. The shots of
  a saved solution, and of a try that has up to 40, are fired again on entering the workshop or the
  try. A saved shared puzzle's aren't, so a hand that edits the save can make those wrong.
- **Only tested:** that a run's shots are the ones that led to its cluster, where the open spots are,
  that the nearest is picked, and that an edit removes or fills just what was picked. That damage to
  one thing leaves the others, and that what's undamaged is kept.

### Choosing a par changes no atom, try or solution

- **Proved:** choosing a par changes nothing else in the draft, and a solution isn't taken for damaged
  just because it's over that par. A new draft has none chosen. A chosen par stays through a change of
  atoms or goal, a move in the try, and dropping a try or a solution whose shots turn out to be false.
- **Only tested:** what the field takes, that the par is saved and shared by tabs, that damage to it
  drops the draft or the shared puzzle, and that the try keeps its Undo.

### Older links and saves open as the same puzzles, with the same pars and stars

- **Only tested,** on a link and a save that the page wrote before a par could be chosen. With the
  field empty, it still writes that very link. Shots that came to rest in earlier versions end just
  where they did. One that was cut short at a long thin crystal now ends at rest, so a link or a
  saved solution that has such a shot holds only if it still solves its puzzle.

### The rest

- **Proved:** a puzzle is solved exactly when it has enough atoms, and no hole or seam is marked. A
  puzzle's best score, which gives its stars, is only set by solving it, and a later shot never makes
  it worse. A move in one of the nine changes nothing for the others. If a hint is found, it brings
  the cluster that it was asked about nearer to solved, by the search's own rough measure.
- **Only tested:** the physics, such as that slow atoms stick and fast ones heat. That every puzzle
  can be solved within par, and that the hints do so. That a hint is dropped if it arrives after the
  cluster has changed, during a shot or during a pull. That two tabs which take turns don't erase
  each other's work. That Undo and then Redo give back the same atoms and counts, that a pull is
  called off when its cluster changes, and that a film keeps the atoms that stay in the picture.

The proofs say nothing about a call that panics, as one would on coordinates of millions of widths,
or about one that never ends.

## The code

It's all in site/src.

| | |
|-|-|
| The rules | `physics` moves atoms, `impact` plays out a `shot`, `bonds` and `flaws` judge the result, and `cluster` keeps the books |
| The game | `puzzles`, `place`, `grains`, `progress`, `damage` and `advice` |
| Making and sharing | `editing` and `draft` make a puzzle, `challenge` checks it, `link` writes it, and `library` keeps it |
| What's shown | `scene`, `film`, `sights` and `inspect` work it out, and `paint` and `gun` put it on the canvas |
| The state | `saves`, `library_storage`, `game`, `projector`, `pointer`, `hand`, `keys`, `lens`, `coach`, `workshop`, `audit` and `arrival` |
| The views | `app`, `chamber` and the panels around it |

It's a flat toy of a real crystal. The pair energy is 1/r¹⁶ − 2/r⁸, and cooling is friction on the
atoms that touch. The last ringing, which is too faint to see, is ended by stopping them at the
bottom of each swing, in longer steps if it goes on for long. The push between two atoms stops
growing at 0.7 widths, which only matters to a start that was packed by hand.

The page uses Stet's look, tabs, dialog, shortcuts, toasts, icons and extra/undo. It leaves out
extra/gestures, which is for panning and pinching, since a slingshot has to ignore a second finger.
It leaves out tooltips too, since an atom on a canvas isn't an element, and extra/data_table, since
the shared puzzles are a list in one fixed order. A notice of damage isn't a toast, since it has to
outlast a reload, and a refused link's is shown beside those. The shared puzzles don't use
storage.records, which loads after the page has opened, and can't be read again before a move.
