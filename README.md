# Coral Patch Map Comparer

Compares divers' maps of one reef square. It aligns them by their marker pins, finds the colonies,
and prints a map of gained and lost cover for each survey after the first, and a history for each
colony.

    stet build
    tmp/main examples/2024.txt examples/2025.txt examples/2026.txt

Give one file for each survey, oldest first. The report goes to standard output, and
[this is the example's](test/example-report.txt). The exit code is 1 for a map that's wrong or can't
be aligned, 2 for a wrong command line or a file that can't be read, and 3 if output was lost.

## A map

    # A comment starts with # and a space.
    1......2
    .AAA.BB.
    .AA??B..
    3.......

A letter is a type of coral, `.` is sand, `?` is unreadable, and a digit is a marker pin. All rows
have the same length. A map may be turned by quarter turns or shifted, and has to share at least two
pins with the one before it. Use three that aren't in a line, so that a mirror image is caught too.

## The report

Everything is shown as the first map faces, with that map's rows and columns. In a map of changes,
`+` is gained, `-` is lost, `*` went from one type to another, and `?` wasn't visible in both
surveys. A colony's history looks like this:

    Colony P2, found at row 6, column 7
      survey  size  gained  lost  hidden  revealed
           1     2       0     0       0         2  first seen
           2     0       0     0       2         0  out of sight
           3     5       2     0       0         3  grew by 2

- The numbers count squares. `size` is what was seen, `hidden` became unreadable, and `revealed` was
  unreadable before. Only `gained` and `lost` are growth and loss.
- A colony is `new` if all of its ground was seen without it in the survey before, and otherwise
  `first seen`. It's `out of sight` until it's seen again, or all of its ground has been seen without
  it, when it has `disappeared`.
- In a split or a merge, the name goes with the largest overlap. `may have` means that unreadable
  squares could be joining the parts that looked separate.

## What's proved, and what's tested

Proved, for all inputs:
- An unreadable square never counts as a gain or a loss, for a type of coral or for a colony.
- For each type, over the squares visible in both surveys, old cover + gains - losses = new cover,
  and each of the four is the true count.
- A survey's letters are grouped exactly: two squares are in the same group just when touching
  letters of one type connect them.
- A colony is linked to a group in the next survey just when they are of one type and share a
  square. Names pass only along links, one to one. Which squares a colony holds from one survey to
  the next, including hidden ones, is only tested.
- An alignment that's accepted puts every shared pin on its mark, and two pins allow only one.
  Moving the rest of the map by it is only tested.

Only tested: reading maps, printing the report, and the rest of the histories, including the rule
that a hidden colony hasn't disappeared. The histories are compared with a plain model on random
reefs, and the built program is run on maps of a million squares. Indexes and sums that aren't
proved safe are checked at run time.
