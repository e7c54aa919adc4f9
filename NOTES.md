# Notes

## Rules that must always hold
1. A repeating patch covers its wraparound board with no gap and no overlap.
2. I'm told that my shape can't tile only when a ring search has tried everything. A hole leaves the first ring nothing to try, since no copy fits inside it. A search that stops early, for effort or for memory, leaves it undecided.
3. No copy is a mirror image unless I allowed mirror images.
4. A surround is real: its copies don't overlap, and each ring closes all the way around what's inside it.
5. A surround of N rings has only my shape and those N rings, which the verdict counts. My shape alone is ring 0, and each other copy is in a ring from 1 to N and touches the ring just inside its own, by an edge or a corner.
6. The same shape and options get the same answer, on any machine and whatever is screened beside it.
7. A layout covers each square of my room exactly once, with copies of my shape, and cuts off only squares outside the room.
8. No slide or quarter turn of the patterns that `lay` has to try, reversed or not, has fewer cut tiles than the layout that I get.
9. The totals count exactly the tiles that are listed or pictured.
10. Trying patterns reversed never costs me a cut. Unless the totals say `pattern reversed`, the answer is exactly the one that I'd get if none were tried.
11. Every shape that's accepted gets its verdict, however high I set the effort. No search takes more than 2 GB beyond what the shape itself takes.
12. At the default effort, the limit on memory changes no verdict.

## Other rules
- A ring is a set of copies that covers every square touching the rings inside it, by an edge or a corner. It may enclose a gap, which the next ring has to cover like any other squares.
- Mirror images are off by default. Quarter turns are always allowed.
- A shape's name keeps the periods at the end of its rows.
- A hard shape, such as a notched bar, may stay undecided.
- A search that has neither the effort nor the memory to set itself up is out of effort. So a very large shape is `(out of effort)` at the default, and only `(too large)` at a higher one.
- A shape's squares have to be joined edge to edge. It may have holes.
- A shape with a hole gets `cannot tile: no ring fits` in about the time that it takes to read and name. With `--effort 0` or `--rings 0` it stays undecided, and its boards are tried like any other's.
- A line with a slash is a whole shape, so a shape of one row is written `###/` in a list.
- One bad shape refuses the whole input, with its line number, before any verdict is printed. Of several, the first is named.
- A shape is refused for the size of its box only if nothing else is wrong with it. Its line is the first of its drawing, even if that's all periods.
- The exit code is 0 whatever the verdicts are, 2 for bad input or a bad option, 101 if the output can't be written, and 141 if its pipe is closed.
- Verdicts come in the input's order. `screen` puts a tab between a shape and its verdict, and prints its totals on standard error.
- A patch isn't always the smallest there is, and `--copies` doesn't limit one that's found from the outline.
- `list` takes 1 to 20 squares. It lists a shape and its mirror image as two, unless mirrors are allowed.
- Every `--effort` of 1 or more uses the shortcuts, which share three times that many steps, and `--effort 0` decides nothing. A shape that the shortcuts settle gets its verdict even if the general searches would have run out of effort on it. One that they don't settle keeps the rings that they found and the boards that they ruled out.
- `lay` tries the pattern that `draw` shows with the same options. If its patch has one copy, it tries every pattern whose patch has one copy. It slides and turns them. It also tries each reversed left to right, if mirrors are allowed or the shape is mirror-symmetric.
- A layout is the pattern's tiles that have a square in the room. A cut tile counts once, even if it falls into pieces.
- Of the layouts with the fewest cut tiles, `lay` takes one with the fewest tiles, and then one that isn't reversed. If several still tie, their tile lines are compared from the top, and at the first drawings that differ, the earlier in byte order wins.
- The totals of a reversed layout end in `, pattern reversed`, with `--plan` too. Its tiles are shown as they lie in the room.
- A tile, whole or cut, is flipped if no turn of my shape gives its uncut form, so a mirror-symmetric shape has none, even in a reversed layout.
- A ROOM of digits, `x` and digits is a rectangle, even if a file has that name. Any other names a file, even `-`. Empty margins don't count.
- The room is checked before the shapes. It's refused if it can't be read, isn't exactly one good shape, or is more than 1,000 wide or high, with a message that begins `tiles: room: `.
- `lay` refuses a shape that's more than 50 wide or high only if nothing else is wrong with it, and whether or not it tiles. It's a bad shape like any other, so it's named before a later mistake.
- `lay` gives a shape that can't tile or is undecided just its line from `screen`, even with `--plan`, and prints no totals on standard error. The other commands refuse `--plan`.
