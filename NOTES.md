# Notes

## Open questions about the spec
- Does rule 15 cover the spaces in a row? A history's columns are as wide as their widest number, so a
  later size of 10,000 or more moves an earlier row's numbers and words to the right. It's taken to
  cover only the numbers and words, since fixed widths would change how large colonies are printed.

## Rules that must always hold
1. An unreadable square never counts as growth or loss.
2. Colonies are linked only when they are the same type and overlap.
3. For squares visible in both surveys, old cover plus gains minus losses equals new cover exactly.
4. Maps are compared only with every shared pin on its own mark, and the way that a later diver
   faced never changes the result.
5. Touching letters of one type are one colony, and every coral square is in exactly one colony.
   Patches are one colony just when paths over a colony's ground join them, as README.md describes.
6. No colony is said to have disappeared while some of its ground is still unreadable.
7. On a reef that doesn't change, a colony that has once been seen whole keeps its name, and never
   splits or merges afterwards, whatever silt hides.
8. A map is accepted just when a turn and a shift put all of its pins that any earlier map showed,
   two at least, on their marks.
9. In each cover row of the summary, seen + unseen equals that of the row before (0 at the start) +
   found + gained + late-gain - lost - late-loss. In each colony row, it equals that of the row
   before + found + recruited + split - merged - died.
10. The summary counts every change between two successive readings of a square once, and nothing
    else is a gain or a loss.
11. On a reef that doesn't change, nothing is recruited and nothing dies, whatever silt hides.
12. Rule 1 holds for the `overall` line. It says `not known` for a colony that's out of sight. So it
    does for one that's still seen, if some of its ground is unreadable in the last survey, or if a
    square that was unreadable in the survey where it began showed it when next read. Any difference
    that it gives for one that's still seen is the squares gained less those lost after its first
    survey.
13. With `--growth`, the full report differs only by one `overall` line for each colony, and the
    summary doesn't differ.
14. For each type and survey, the `while hidden` figures in the histories add up to the summary's
    `late-gain` and `late-loss`.
15. Adding later maps never changes a row of a history.
16. A colony that's still seen has never shrunk by 100%.

## Other rules
- Letters that meet only at a corner don't touch.
- A map can be any rectangle. Ground that it leaves out is unreadable in that survey.
- A pin's square is unreadable.
- `a` is another type of coral than `A`, which allows 52 types.
- A colony keeps its hidden squares, and is linked to coral of its type that's later seen on them,
  however many surveys lie between. The full report's tables and maps count gains and losses only
  from one survey to the next.
- A square that goes from one type to another is a loss for the first and a gain for the second. The
  `all` row adds up the types, so it counts both.
- A gain goes to the colony that has the square now, and a loss to the one whose ground it was, seen
  or hidden. Squares that pass between colonies in a split or a merge are neither.
- A row gives its other words, then `gained N while hidden`, then `lost N while hidden`, and then its
  splits and merges. It says `no change seen` only if it has nothing else to say.
- Names are passed on from the largest overlap down, counting a colony's hidden squares. A tie goes
  to the older colony, and then to the part that comes first in reading order.
- A name is never used again. Coral that returns where a colony disappeared is a new colony.
- After a split or a merge, a colony's hidden squares go with the part of it that was seen and that
  leads to them, by steps through those squares. Any that no part leads to stay with the colony, or
  if it merged, go to the one that it overlapped most.
- `may have` is judged on the parts that split, in the later survey, or that merge, in the earlier
  one. A part's hidden squares count as its own only if none of that part was seen. Either way, only
  squares inside the smallest rectangle around the maps up to and including the row's own survey can
  join them.
- A refusal of the second map names the first. From the third on, it says `the maps before it`.
- Ground above or left of the first map has rows and columns of 0 and below.
- A map of changes covers the smallest rectangle that holds all the maps, and shows the later
  survey's pins. Its columns aren't numbered, and the first may lie left of column 1.
- Blank lines, spaces at the end of a line and a byte-order mark are ignored.
- Lines end with LF or CR LF. A carriage return inside a line is refused, even in a comment.
- A single map needs no pins, and gives just its colonies.
- In the summary's cover of `all types`, `readable` counts each square once, and `percent` is worked
  out from the total that was seen.
- A type that survey 1 didn't show has a row of zeros in the table of fates. With a single map, every
  colony has `survived`.
- A colony that disappeared after a split or a merge has `overall: not known`, and not 100%.
- A change of less than half a percent is still given, as in `grew by 1 (0%)`.
