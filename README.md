# One Atom at a Time

A game about how fussy crystals are. Fire single atoms at a tiny one: gentle shots fill its gaps, and
hard ones heat it, so that its rows can slip into place. After each shot cools, the page colors the
holes pink and the misaligned seams amber. There are nine puzzles, and each is solved by a crystal
that has no flaws and enough atoms.

Nothing tells the atoms to make rows. They only attract at a distance and repel up close.

It's written in Stet, whose pages are experimental, and it has only been tried in Chromium.

    stet run --watch    # serves it at http://127.0.0.1:8080, and needs Node 22.15 or later
    stet test           # the page's tests need Chromium
    stet prove
    stet release        # writes the site to site/dist

## Playing

- **Press on your target, pull back and let go.** A longer pull is a faster shot. Moving back to the
  target, or Escape, calls it off. The sliders and the keys can set up any shot too.
- **Hover over an atom** to see the neighbors that it was judged by.
- **Replay** the last shot slowly, or scrub through it under the curve of its heat.
- **Undo** is free. So is **Hint**, which tries shots on a copy and aims the gun at the best.

The browser keeps your stars and each puzzle's cluster. Undo doesn't reach back past a reload or a
change of puzzle. The chamber holds 150 atoms.

## The rules that it keeps

### Flaws come from each atom's actual neighbors, after cooling

Atoms are neighbors if their centers are less than 1.25 widths apart. An atom is *on a seam* if two
of its neighbors are more than 10° from a multiple of 60° apart. A *hole* is an empty spot that
touches four atoms or more, or that touches three and is walled in on all six sides. So a step in an
edge isn't a flaw, and nor is a shallow dent that's two atoms wide.

- **Proved:** an atom's neighbors are exactly the atoms that close to it, and it's marked exactly
  when two of them are at a wrong angle. Each hole is empty, touches at least three atoms and isn't
  counted twice. Of the spots that are looked at, each empty one that touches four is marked.
- **Only tested:** that the right spots are looked at, the test for being walled in, that the proof's
  squared cosines mean 10°, and that the cluster is cold by then. A shot stops after 20,000 steps
  even if it isn't.

### Atoms fired equal those added plus those lost

The cluster is the largest piece that's left. *Added* is how much it has grown, and is negative if
more atoms were knocked out than stuck. *Lost* counts those that flew off and those knocked out.

- **Proved:** fired = added + lost for every cluster. A shot neither makes nor destroys an atom, and
  each one either stays or is counted as lost. A saved cluster is checked as it's read.
- **Only tested:** that the atoms that stay are the largest piece.

### The same shot at the same cluster has the same result

A shot is worked out in full, in fixed steps, before its film is shown.

- **Checked by the compiler:** firing can't use the clock, random numbers or the window.
- **Only tested:** that a shot repeats exactly, and that the page draws the cluster that the rules
  give, at several frame rates and when the film is skipped.

### The rest

- **Proved:** a record is only set by solving a puzzle, and a later shot never makes it worse. A hint
  always brings the cluster nearer to solved, by the search's own rough measure. That doesn't say
  that one is found.
- **Only tested:** the physics, such as that slow atoms stick and fast ones heat. That every puzzle
  can be solved within par, and that the hints do so. And all that the page draws or says.

The proofs say nothing about a call that panics, as one would on coordinates of millions of widths.
The tests run a hint's search on the page's own thread, so none covers a hint that arrives after the
player has moved on. That was tried by hand, on the built page.

## The code

It's all in site/src.

| | |
|-|-|
| The rules | `physics` moves atoms, `impact` plays out a `shot`, `bonds` and `flaws` judge the result, and `cluster` keeps the books |
| The game | `puzzles`, `grains`, `progress` and `advice` |
| What's shown | `scene`, `film`, `sights` and `inspect` work it out, and `paint` and `gun` put it on the canvas |
| The state | `game`, `projector`, `hand`, `keys` and `coach` |
| The views | `app`, `chamber` and the panels around it |

It's a flat toy of a real crystal. The pair energy is 1/r¹⁶ − 2/r⁸, and cooling is friction on the
atoms that touch.

The page uses Stet's look, tabs, dialog, shortcuts, icons and extra/undo. It leaves out
extra/gestures, which is for panning and pinching, since a slingshot has to ignore a second finger.
It leaves out tooltips too, since an atom on a canvas isn't an element.
