# Notes

## Open questions about the spec
- **Do letters that meet only at a corner touch?** Decided no: they have to share a side.
- **Does a map have to be square, and the same size each time?** Decided no. Any rectangle will
  do, and ground that a map leaves out is unreadable in that survey.
- **What is under a pin?** Decided that nobody can tell, so a pin's square is unreadable.
- **What if the pins don't quite agree?** Decided to refuse the map. A best fit that was one square
  out would show as growth along one edge of every colony, and as loss along the other.
- **Is `a` the same coral as `A`?** Decided no, which allows 52 types.

## Rules that must always hold
1. An unreadable square never counts as growth or loss.
2. Colonies are linked only when they are the same type and overlap.
3. For squares visible in both surveys, old cover plus gains minus losses equals new cover exactly.
4. Maps are compared only with every shared pin on its own mark, and the way that a diver faced
   never changes the result.
5. Touching letters of one type are one colony, and every coral square is in exactly one colony.
6. No colony is said to have disappeared while some of its ground is still unreadable.
