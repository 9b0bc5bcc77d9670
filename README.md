# Coral Patch Map Comparer

Compares divers' maps of one reef square. It aligns them by their marker pins, finds the colonies,
and prints a map of gained and lost cover for each survey after the first, and a history for each
colony. `--growth` ends each history with [its overall growth](#overall-growth). With `--summary`, it
prints [tables of the whole series](#the-summary) instead.

    stet build
    tmp/main examples/2024.txt examples/2025.txt examples/2026.txt

Give one file for each survey, oldest first. The report goes to standard output, and
[this is the example's](test/example-report.txt). The exit code is 1 for a map that's wrong or can't
be aligned, 2 for a wrong command line or a file that can't be read, and 3 if output was lost. A
closed pipe, as with `| head`, ends it quietly with 141.

## A map

    # A comment starts with # and a space.
    1......2
    .AAA.BB.
    .AA??B..
    3.......

A letter is a type of coral, `.` is sand, `?` is unreadable, and a digit is a marker pin. All rows
have the same length. A map may be turned by quarter turns or shifted. It has to share at least two
pins with the earlier maps taken together, and every shared pin has to be on its mark. A mirror image
is caught only if they share three that aren't in a line. With just two, swapped digits aren't caught
either.

A digit means the same spot for the whole series. So a pin that was moved or replaced needs a digit
that no earlier map used. A skipped or repeated row or column can look like a moved pin, so check for
that before writing `?` for a pin that doesn't agree.

## The report

Everything is shown as the first map faces, with that map's rows and columns. In a map of changes,
`+` is gained, `-` is lost, `*` went from one type to another, and `?` wasn't visible in both
surveys. A colony's history looks like this:

    Colony P2, found at row 6, column 7
      survey  size  gained  lost  hidden  revealed
           1     2       0     0       0         2  first seen
           2     0       0     0       2         0  out of sight
           3     5       2     0       0         3  grew by 2; gained 1 while hidden

- The numbers count squares. `size` is what was seen, `hidden` became unreadable, and `revealed` was
  unreadable before. Of these, only `gained` and `lost` are growth and loss.
- `gained 2 while hidden` and `lost 3 while hidden` tell of changes that silt kept out of those
  numbers, in the survey where they come to light. They're the squares that [the summary](#the-summary)
  counts as `late-gain` and `late-loss`. So `AAAA`, `????`, `A...` ends with `lost 3 while hidden`.
- A colony is `new` if all of its ground was seen without it in the survey before, and otherwise
  `first seen`. It's `out of sight` until it's seen again, or all of its ground has been seen without
  it, when it has `disappeared`.
- Letters of one type that share a side are a patch. Two patches are one colony if a path joins them
  over the ground that one colony of their type held before the survey, seen or hidden. The path
  steps side to side, and each of its squares, ends included, is that colony's and now shows its type
  or is unreadable. Joins chain, even through different colonies' ground, and joined patches count
  as one part. So `AAA`, `A?A`, `A.A` splits only in survey 3.
- In a split or a merge, the name goes with the largest overlap. `may have` means that other
  unreadable squares could be joining the parts that looked separate. Only those inside the smallest
  rectangle around the maps so far count, so adding later maps never changes a row.

## Overall growth

With `--growth`, each history ends with a line that compares its last size with its first:

    Colony A1, found at row 1, column 3
      survey  size  gained  lost  hidden  revealed
           1     2       0     0       0         2  first seen
           2     5       3     0       0         0  grew by 3
      overall: grew by 3 (150%)

It says `grew by`, `shrank by` or `no change`. The percentage is of the first size, to the nearest
whole number with halves rounded up. A colony that disappeared has shrunk by 100%, and one that's
still seen by 99% at most. It says `not known` if:

- the history has only one row.
- it tells of any split or merge, including a part passed or joined, and a `may have`.
- the colony ends `out of sight`.
- it's still seen, but some of its ground is unreadable in the last survey, as in `AAAA`, `AA??`.
- it's still seen, and a square that was unreadable in the survey where it began showed this colony
  when it was next read, as in `AA??`, `AAAA`.

Silt may come and go in between, so `AAAA`, `????`, `A...` shrank by 3.

With `--summary`, `--growth` changes nothing.

## The summary

    tmp/main --summary examples/2024.txt examples/2025.txt examples/2026.txt

After the list of surveys, each type gets a cover table and a colony table, with a row for each
survey. Both follow for `all types`, which adds up the types' counts, and a table of fates comes last.

A square's *last reading* is what it showed in the latest earlier survey that could read it. That's
how the summary counts what changed under silt, as here for `12AAAA`, `12????`, `12A...`:

    Cover of A
      survey  readable  seen  percent  unseen  found  gained  lost  late-gain  late-loss
           1         4     4    100.0       0      4       0     0          0          0
           2         0     0        -       4      0       0     0          0          0
           3         4     1     25.0       0      0       0     0          0          3

| Cover | What it counts |
|-|-|
| `readable` | all squares that this survey could read |
| `seen` | those that show the type |
| `percent` | seen out of readable, to one decimal with halves rounded up, or `-` if nothing is readable |
| `unseen` | unreadable squares whose last reading was the type |
| `found` | squares that show the type and have no last reading |
| `gained`, `lost` | changes from the survey just before, as in the full report |
| `late-gain`, `late-loss` | changes from the last reading, in squares that the survey just before couldn't read |

A change of type is a loss for one and a gain for the other. So seen + unseen is that of the row
before (0 at the start) + found + gained + late-gain - lost - late-loss.

| Colonies | What it counts |
|-|-|
| `seen` | colonies with a square seen in this survey |
| `unseen` | those that are `out of sight` |
| `split` | those that begin here by splitting from another |
| `recruited` | others that begin here, if every one of their squares has a last reading |
| `found` | the rest that begin here |
| `merged` | those that end here by merging, each counted once |
| `died` | those that `disappeared` here |

These are the full report's colonies, and a `may have` counts as if it happened. One that settled
under silt is a recruit, though its history says `first seen`. Here seen + unseen is that of the row
before + found + recruited + split - merged - died.

The table of fates follows each colony of survey 1. Its *line* starts as itself. In each next survey,
the line is every colony that's seen on a member's ground with that member's type, and every member
that's out of sight. That's one step in each survey: if A2 merges into A1 while A3 splits from A1, A3
isn't in A2's line, but a part that splits off later is. After the last survey, the colony has
`survived` if any of its line is seen, has `died` if the line is empty, and is otherwise `unknown`.

## Limits

- Silt can part a colony from coral not yet known to be its own, which then counts as another colony,
  found or recruited. `A..`, `A?A`, `AAA` has a recruit in survey 2, and a merge in survey 3.
- A `may have` is never revised by another survey. `A.A`, `???`, `AAA` says `may have merged`, though
  that surely happened.
- A merged colony inherits the other's hidden ground, even where it's cut off. In `AAA.AAA`,
  `AAAAA.?`, `......A`, A1 lives on in a square where only A2 was seen.
- Maps that hardly overlap are accepted, and memory and the report grow with the rectangle around
  them all. Two strips of 8,000 squares at right angles take about 2 GB.

## What's proved, and what's tested

The proofs begin with maps that have been read, and end with the counts, marks and histories that go
into the report. They hold for any maps, if the run finishes. They take each map as it's drawn, so a
diver's slip that leaves the pins fitting counts as a change in the reef. Indexes and sums that aren't
proved safe are checked at run time, and nothing is proved about time or memory.

A colony's *ground* is the squares that it holds, seen or hidden.

**Alignment**
- Proved: a later map is accepted just when it shares at least two pins with the earlier maps, and a
  turn and a shift put every shared pin on its mark. Each of its squares then lies where that turn and
  shift put it, and whatever it leaves out is unreadable. The first map isn't moved.
- Proved: two pins on different squares allow only one turn and shift.
- Only tested: that the results are the same whichever way later divers faced, that the maps of
  changes are no larger than they need be, and the reason that's given for a refusal.

**Cover**
- Proved: each type that either survey shows is counted once, in the order of the letters. Over the
  squares visible in both, old cover + gains - losses = new cover, and all four are true counts.
- Proved: an unreadable square is never counted or marked as a gain or a loss. Each square of a map
  of changes has the mark that's described above, or the digit of a pin that's on it.
- Only tested: the `all` row, the number of squares visible in both, that the pins are drawn, and
  that each comparison is of a survey and the one just before it.

**Colonies and their histories**, whose rules are in [src/history_rules.stet](src/history_rules.stet)
- Proved: after each survey, a square is in a colony just if it showed coral when it was last
  readable. That colony is of the same type, and hasn't ended.
- Proved: two squares that are seen are in the same colony just when they're in one patch, or in
  patches that [paths join](#the-report). A hidden square that such a path leads to is in it too.
- Proved: a colony is seen again, splits or merges only when coral of its type is seen on its ground.
  If that coral is now another colony's, both histories have the right kind of split or merge.
- Proved: a hidden square stays with its colony, unless it passes to another in a split or a merge
  between the two.
- Proved: a history has one row for each survey from the colony's start to its end. Each row has five
  true counts, and the right status: new, first seen (as a recruit or not), split from another, seen
  again, out of sight, merged or disappeared. So a colony hasn't disappeared while any of its ground is
  unreadable. No two colonies have the same letter and number.
- Proved: each row has true counts of what was gained and lost while hidden. For each type and survey,
  they add up to the late gains and losses that are counted for the summary.
- Proved, in [src/history_unchanging.stet](src/history_unchanging.stet): on a reef that doesn't change, a colony
  that has once been seen whole keeps its name, and never splits or merges afterwards, whatever silt
  hides.
- Partly proved: in a split or a merge, the name goes with the largest overlap. Counting the overlaps
  and choosing among them are proved. That the histories use that choice is only tested.
- Only tested: which of several overlapping colonies gets a hidden square that no path leads to,
  when a split or a merge says `may have`, that later maps never change a row, the order in which
  colonies are numbered, and that a row lists its splits and merges in order and only once.

**Overall growth**
- Proved: it's `not known` in just [the cases listed](#overall-growth), judged on true counts of the
  squares that silt hid. Otherwise it has the right direction, difference and percentage for the sizes
  that were seen.
- Proved: a colony that's still seen has never shrunk by 100%. Any difference that's given for it is
  the squares gained less those lost after its first survey, including those `while hidden`.
- Proved: on a reef that doesn't change, no colony grows or shrinks overall, whatever silt hides.
- Only tested: that `--growth` adds one line to each history, and changes nothing else.

**The summary**
- Partly proved: the tables' figures are true. Counting each type's squares and colonies is proved,
  and so is rounding a percentage. Carrying those figures into the right columns is only tested, for
  one type as for `all types`.
- Proved: seen + unseen follows from the row before as described above, for `all types` too.
- Proved: every change between two successive readings of a square is counted once, and nothing else
  is a gain or a loss.
- Proved: on a reef that doesn't change, no square is gained or lost, and no colony is recruited or
  disappears, whatever silt hides.
- Proved: each colony of survey 1 is followed through its splits and merges
  [as described](#the-summary), and gets the fate of that line.
- Only tested: adding up the fates, that none is `died` on a reef that doesn't change, and which types
  get tables and go into the totals.

Reading maps, and wording and printing the report and the summary, are only tested. Both are compared
whole with a plain model's on random reefs of up to 10 by 10 squares, where each diver maps a
different part and faces any way, and pins are hidden, found again and replaced. The built program is
run on maps of a million squares.
