# Notes

## Rules that must always hold
1. An unreadable square never counts as growth or loss. So the `overall` line says `not known` for a
   colony that's out of sight, or that's still seen but had part of its first or last size hidden, as
   README.md describes. Any difference that it gives for one that's still seen is the squares gained
   less those lost after its first survey.
2. Colonies are linked only when they are the same type and overlap.
3. For squares visible in both surveys, old cover plus gains minus losses equals new cover exactly.
4. A later map is accepted just when a turn and a shift put all of its pins that any earlier map
   showed, two at least, on their marks. It's compared in that position, so the way that its diver
   faced never changes the result.
5. Touching letters of one type are one colony, and every coral square is in exactly one colony.
   Patches are one colony just when paths over a colony's ground join them, as README.md describes.
6. No colony is said to have disappeared while some of its ground is still unreadable.
7. A colony that's still seen has never shrunk by 100%.
8. On a reef that doesn't change, whatever silt hides, nothing is recruited and nothing dies. A colony
   that has once been seen whole there keeps its name, and never splits or merges afterwards.
9. In each cover row of the summary, seen + unseen equals that of the row before (0 at the start) +
   found + gained + late-gain - lost - late-loss. In each colony row, it equals that of the row
   before + found + recruited + split - merged - died.
10. The summary counts every change between two successive readings of a square once, and nothing
    else is a gain or a loss. For each type and survey, the `while hidden` figures in the histories
    add up to its `late-gain` and `late-loss`.
11. Adding later maps never changes the numbers or words in a row of a history. Its spacing may
    change, since each column is as wide as its widest number.

## Other rules
README.md explains the words, and the shorthand for maps.

- A map can be any rectangle, and needn't be the size of the others.
- `a` is another type of coral than `A`, which allows 52 types.
- The report's `all` row adds up the types, so a square that changes type is both a loss and a gain
  there.
- A gain goes to the colony that has the square now, and a loss to the one whose ground it was, seen
  or hidden. Squares that pass between colonies in a split or a merge are neither.
- A row gives its other words, then `gained N while hidden`, then `lost N while hidden`, and then its
  splits and merges. It says `no change seen` only if it has nothing else to say.
- Names are passed on from the largest overlap down. A tie goes to the older colony, and then to the
  part that comes first in reading order.
- An overlap counts a colony's hidden squares only where they're now seen with its type. So
  `AAAAAAAA`, `A????.AA` names the right-hand part A1.
- Coral that returns where a colony disappeared is a new colony.
- After a split or a merge, a colony's hidden squares go with the part of it that was seen and that
  leads to them, by steps through those squares. Any that no part leads to stay with the colony, or
  if it merged, go to the one that it overlapped most.
- `may have` is judged on the parts that split, in the later survey, or that merge, in the earlier
  one. A part's hidden squares count as its own only if none of that part was seen.
- A refusal of the second map names the first. From the third on, it says `the maps before it`.
- Squares above or left of the first map have rows and columns of 0 and below.
- A map of changes covers the smallest rectangle that holds all the maps, and shows the later
  survey's pins. Its columns aren't numbered, and the first may lie left of column 1.
- Blank lines, spaces at the end of a line and a byte-order mark are ignored.
- Lines end with LF or CR LF. A carriage return inside a line is refused, even in a comment.
- A single map needs no pins, and gives just its colonies.
- In the summary's cover of `all types`, `readable` counts each square once, and `percent` is worked
  out from the total that was seen.
- A type that survey 1 didn't show has a row of zeros in the table of fates. With a single map, every
  colony has `survived`.
- A change of less than half a percent is still given, as in `grew by 1 (0%)`.
