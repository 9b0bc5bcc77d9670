# Coral Patch Map Comparer

Divers map the same square of reef again and again, writing a letter wherever they see coral. This
command compares their maps. It shows where coral was gained and lost, and tells how each colony
grew, shrank, split, merged or disappeared. A spot that a diver couldn't read never counts as growth
or loss.

## Running it

Build the program in the project's top folder. Then give it one map for each survey, oldest first:

    stet build
    printf '%s\n' '1....2' '.AA...' '.AA.B.' '..3...' > tmp/may.txt
    printf '%s\n' '1....2' '.AAA..' '.A?...' '..3...' > tmp/june.txt
    tmp/main tmp/may.txt tmp/june.txt

It prints this [report](#the-report):

    Surveys
      1  tmp/may.txt
      2  tmp/june.txt

    In the maps, + is gained, - is lost, * changed from one type to another, and ? wasn't visible in
    both surveys. Letters and sand (.) are unchanged, and digits are pins.

    Cover from survey 1 to survey 2, in the 20 squares visible in both
      1  1....2
      2  .AA+..
      3  .A?.-.
      4  ..3...

      type  old  gained  lost  new
      A       3       1     0    4
      B       1       0     1    0
      all     4       1     1    4

    Colony A1, found at row 2, column 2
      survey  size  gained  lost  hidden  revealed
           1     4       0     0       0         4  first seen
           2     4       1     0       1         0  grew by 1

    Colony B1, found at row 3, column 5
      survey  size  gained  lost  hidden  revealed
           1     1       0     0       0         1  first seen
           2     0       0     1       0         0  disappeared

So A1 grew by one square, and B1 died. The square that June's diver marked `?` isn't a loss.

`--growth` ends each history with [its overall growth](#overall-growth), and `--summary` prints
[tables of the whole series](#the-summary) in place of the report. In this longer example, each diver
faced a different way, and [its report is here](test/example-report.txt):

    tmp/main examples/2024.txt examples/2025.txt examples/2026.txt

The exit code is 1 for a map that's wrong or can't be aligned, 2 for a wrong command line or a file
that can't be read, and 3 if output was lost. A closed pipe, as with `| head`, ends it quietly with
141.

## A map

A map is a text file with one character for each small square of the reef. All of its rows have the
same length.

    # A comment starts with # and a space.
    1......2
    .AAA.BB.
    .AA??B..
    ..3.....

A letter is a type of coral, `.` is sand, and `?` is a square that the diver couldn't read. A digit
is a marker pin that's fixed to the reef. A pin's square counts as unreadable, and so does any square
that a map leaves out.

The program lines the maps up by their pins, so a map may be turned by quarter turns or shifted. It
has to share at least two pins with the earlier maps taken together, and every shared pin has to be
on its mark. A mirror image is caught only if they share three that aren't in a line. With just two,
swapped digits aren't caught either. **Use three pins or more, set unevenly, out to the edges.**

A digit means the same spot for the whole series. So a pin that was moved or replaced needs a digit
that no earlier map used. A skipped or repeated row or column can look like a moved pin, so check for
that before writing `?` for a pin that doesn't agree.

## Words used here

- *Silt* is whatever makes a square unreadable in a survey. The coral under it is *hidden*.
- A *patch* is a set of letters of one type that touch along their sides. Corners don't count.
- A *colony* is a patch that's followed from one survey to the next. It may show as several patches
  while silt lies across it.
- A colony's *ground* is the squares that it holds, whether they're seen or hidden. It keeps a hidden
  square until that's read again, unless the square passes to another colony in a split or a merge.
- A list such as `AAA`, `A?A` is shorthand for a series of maps with one row each, oldest first. To
  run one, put the pins `12` before each row, so that the files hold `12AAA` and `12A?A`.

## The report

Everything is shown as the first map faces, with that map's rows and columns. In a map of changes,
`+` is gained, `-` is lost, `*` went from one type to another, and `?` wasn't visible in both
surveys. Each colony is named by its type and a number, and its history looks like this:

    Colony P2, found at row 6, column 7
      survey  size  gained  lost  hidden  revealed
           1     2       0     0       0         2  first seen
           2     0       0     0       2         0  out of sight
           3     5       2     0       0         3  grew by 2; gained 1 while hidden

- The numbers count squares. `size` is what was seen, `hidden` became unreadable, and `revealed` was
  unreadable before. Of these, only `gained` and `lost` are growth and loss.
- `gained 2 while hidden` and `lost 3 while hidden` tell of changes that silt kept out of those
  numbers, in the survey where they come to light. They're the squares that [the summary](#the-summary)
  counts as `late-gain` and `late-loss`. So `AAAA`, `????`, `A...` ends with `lost 3 while hidden`.
- A colony is `new` if all of its ground was seen without it in the survey before, and otherwise
  `first seen`. It's `out of sight` until it's seen again, or all of its ground has been seen without
  it, when it has `disappeared`.
- Two patches are one colony if a path joins them over the ground that one colony of their type held
  before the survey. The path steps side to side, and each of its squares, ends included, is that
  colony's and now shows its type or is unreadable. Joins chain, even through different colonies'
  ground, and joined patches count as one part. So `AAA`, `A?A`, `A.A` splits only in survey 3.
- In a split or a merge, the name goes with the largest overlap. `may have` means that other
  unreadable squares could be joining the parts that looked separate. Only those inside the smallest
  rectangle around the maps so far count, so adding later maps never changes a row's numbers or words.

## Overall growth

With `--growth`, each history ends with a line that compares its last size with its first:

    Colony A1, found at row 1, column 3
      survey  size  gained  lost  hidden  revealed
           1     2       0     0       0         2  first seen
           2     5       3     0       0         0  grew by 3
      overall: grew by 3 (150%)

It says `grew by`, `shrank by` or `no change`. The percentage is of the first size, to the nearest
whole number with halves rounded up. A colony that disappeared has shrunk by 100%, and one that's
still seen by 99% at most. It says `not known` if:

- the history has only one row.
- it tells of any split or merge, including a part passed or joined, and a `may have`.
- the colony ends `out of sight`.
- it's still seen, but some of its ground is unreadable in the last survey, as in `AAAA`, `AA??`.
- it's still seen, and a square that was unreadable in the survey where it began showed this colony
  when it was next read, as in `AA??`, `AAAA`.

Silt may come and go in between, so `AAAA`, `????`, `A...` shrank by 3.

`--growth` adds only these lines to the report, and changes nothing with `--summary`.

## The summary

    tmp/main --summary examples/2024.txt examples/2025.txt examples/2026.txt

After the list of surveys, each type gets a cover table and a colony table, with a row for each
survey. Both follow for `all types`, which adds up the types' counts, and a table of fates comes last.

A square's *last reading* is what it showed in the latest earlier survey that could read it. That's
how the summary counts what changed under silt, as here for `AAAA`, `????`, `A...`:

    Cover of A
      survey  readable  seen  percent  unseen  found  gained  lost  late-gain  late-loss
           1         4     4    100.0       0      4       0     0          0          0
           2         0     0        -       4      0       0     0          0          0
           3         4     1     25.0       0      0       0     0          0          3

| Cover | What it counts |
|-|-|
| `readable` | all squares that this survey could read |
| `seen` | those that show the type |
| `percent` | seen out of readable, to one decimal with halves rounded up, or `-` if nothing is readable |
| `unseen` | unreadable squares whose last reading was the type |
| `found` | squares that show the type and have no last reading |
| `gained`, `lost` | changes from the survey just before, as in the full report |
| `late-gain`, `late-loss` | changes from the last reading, in squares that the survey just before couldn't read |

A change of type is a loss for one and a gain for the other. So seen + unseen is that of the row
before (0 at the start) + found + gained + late-gain - lost - late-loss.

| Colonies | What it counts |
|-|-|
| `seen` | colonies with a square seen in this survey |
| `unseen` | those that are `out of sight` |
| `split` | those that begin here by splitting from another |
| `recruited` | others that begin here, if every one of their squares has a last reading |
| `found` | the rest that begin here |
| `merged` | those that end here by merging, each counted once |
| `died` | those that `disappeared` here |

These are the full report's colonies, and a `may have` counts as if it happened. One that settled
under silt is a recruit, though its history says `first seen`. Here seen + unseen is that of the row
before + found + recruited + split - merged - died.

The table of fates follows each colony of survey 1. Its *line* starts as itself. In each next survey,
the line is every colony that's seen on a member's ground with that member's type, and every member
that's out of sight. That's one step in each survey: if A2 merges into A1 while A3 splits from A1, A3
isn't in A2's line, but a part that splits off later is. After the last survey, the colony has
`survived` if any of its line is seen, has `died` if the line is empty, and is otherwise `unknown`.

## Limits

- Silt can part a colony from coral not yet known to be its own, which then counts as another colony,
  found or recruited. `A..`, `A?A`, `AAA` has a recruit in survey 2, and a merge in survey 3. This can
  also give a false death. In `A..`, `?A.`, `.A.`, A1 has `disappeared` and A2 is `new`, though they
  may be one colony that lived.
- A `may have` is never revised by another survey. `A.A`, `???`, `AAA` says `may have merged`, though
  that surely happened.
- A merged colony inherits the other's hidden ground, even where it's cut off. In `AAA.AAA`,
  `AAAAA.?`, `......A`, A1 lives on in a square where only A2 was seen.
- A diver's slip that leaves the pins fitting counts as a change in the reef. That happens if they
  skip a row beyond the pins, or number evenly set pins from another corner. So use three pins or
  more, set unevenly, out to the edges.
- While a pin stands on a colony's ground, the colony can't die, and its overall growth is
  `not known`. `AA`, `A3`, `.3` ends `out of sight`.
- A word as wide as the map, such as a diver's name, is read as a row of coral, unless it's in a
  comment.
- Equal overlaps go by the first map's reading order, so the way that it faces can change the counts
  of splits and merges. The summary of `AAAAA.A`, `AA.AAAA` has neither, but it has one of each if the
  first map is drawn from the far side, as `A.AAAAA21`.
- A colony that disappeared has shrunk by its first size as seen, which silt may have made too small.
  `AA?`, `AAA`, `...` says `shrank by 2 (100%)`, though three squares were lost.
- Maps that hardly overlap are accepted, and memory and the report grow with the rectangle around
  them all. Two strips of 8,000 squares at right angles take about 2 GB.

## What's proved, and what's tested

A rule that's *proved* has been checked by Stet's prover for any maps, provided that the run
finishes. One that's *only tested* has been tried on examples. `stet prove --thorough` checks the
proofs, and `stet test --thorough --scripts` runs the tests.

The proofs begin with maps that have been read, and end with the counts, marks and histories that go
into the report. They take each map as it's drawn. Indexes and sums that aren't proved safe are
checked at run time, and nothing is proved about time or memory.

Reading maps, and wording and printing the report and the summary, are only tested. Both are compared
whole with a plain model's on random reefs of up to 10 by 10 squares, where each diver maps a
different part and faces any way, and pins are hidden, found again and replaced. The built program is
run on maps of a million squares.

**Alignment.** These rules are proved:
- A later map is accepted just when it shares at least two pins with the earlier maps, and a turn and
  a shift put every shared pin on its mark. Each of its squares then lies where that turn and shift
  put it, and whatever it leaves out is unreadable. The first map isn't moved.
- Two pins on different squares allow only one turn and shift.

It's only tested that the results are the same whichever way later divers faced, that the maps of
changes are no larger than they need be, and that a refusal gives the right reason.

**Cover.** These rules are proved:
- Each type that either survey shows is counted once, in the order of the letters. Over the squares
  visible in both, old cover + gains - losses = new cover, and all four are true counts.
- An unreadable square is never counted or marked as a gain or a loss. Each square of a map of changes
  has the mark that's described above, or the digit of a pin that's on it.

It's only tested that the `all` row and the number of squares visible in both are right, that the
pins are drawn, and that each comparison is of a survey and the one just before it.

**Colonies and their histories.** These rules are proved:
- After each survey, a square is in a colony just if it showed coral when it was last readable. That
  colony is of the same type, and hasn't ended.
- Two squares that are seen are in the same colony just when they're in one patch, or in patches that
  [paths join](#the-report). A hidden square that such a path leads to is in it too.
- A colony is seen again, splits or merges only when coral of its type is seen on its ground. If that
  coral is now another colony's, both histories have the right kind of split or merge.
- A hidden square stays with its colony, unless it passes to another in a split or a merge between
  the two.
- A history has one row for each survey from the colony's start to its end. Each row has five true
  counts, and the right status: new, first seen (as a recruit or not), split from another, seen again,
  out of sight, merged or disappeared. So a colony hasn't disappeared while any of its ground is
  unreadable. No two colonies have the same letter and number.
- Each row has true counts of what was gained and lost while hidden. For each type and survey, they
  add up to the late gains and losses that are counted for the summary.
- On a reef that doesn't change, a colony that has once been seen whole keeps its name, and never
  splits or merges afterwards, whatever silt hides.

In a split or a merge, the name goes with the largest overlap. Counting the overlaps and choosing
among them are proved, but it's only tested that the histories use that choice. It's also only tested
which of several overlapping colonies gets a hidden square that no path leads to, when a split or a
merge says `may have`, and in what order colonies are numbered. The same goes for the rules that later
maps never change a row's numbers or words, and that a row lists its splits and merges in order and
only once.

**Overall growth.** These rules are proved:
- It's `not known` in just [the cases listed](#overall-growth), judged on true counts of the squares
  that silt hid. Otherwise it has the right direction, difference and percentage for the sizes that
  were seen.
- A colony that's still seen has never shrunk by 100%. Any difference that's given for it is the
  squares gained less those lost after its first survey, including those `while hidden`.
- On a reef that doesn't change, no colony grows or shrinks overall, whatever silt hides.

It's only tested that `--growth` adds one line to each history, and changes nothing else.

**The summary.** These rules are proved:
- Each type's squares and colonies are truly counted, and a percentage is rightly rounded.
- In each row, seen + unseen follows from the row before as described above, for `all types` too.
- Every change between two successive readings of a square is counted once, and nothing else is a
  gain or a loss.
- On a reef that doesn't change, no square is gained or lost, and no colony is recruited or
  disappears, whatever silt hides.
- Each colony of survey 1 is followed through its splits and merges [as described](#the-summary), and
  gets the fate of that line.

It's only tested that those figures reach the right columns, for one type as for `all types`, and
that the right types get tables and go into the totals. It's also only tested that the fates are
added up rightly, and that none is `died` on a reef that doesn't change.

## Finding your way in the code

Start at [src/main.stet](src/main.stet), which reads the maps (survey.stet), aligns them (site.stet),
follows the colonies (history.stet) and words the result (report.stet or summary.stet).
[src/history_rules.stet](src/history_rules.stet) says exactly what a true history is, and
[NOTES.md](NOTES.md) lists the rules that any change has to keep. The `main*.tests` files run the
whole command, and the `*_model.tests` files are the plain models that it's compared with.
