# Notes

## Rules that must always hold
1. A repeating patch covers its wraparound board with no gap and no overlap.
2. I'm told that my shape can't tile only when a ring search has tried everything. A hole leaves the first ring nothing to try, since no copy fits inside it. A search that stops early, for effort or for memory, leaves it undecided.
3. No copy is a mirror image unless I allowed mirror images.
4. A surround of N rings is real, and has only my shape and the N rings that the verdict counts. Its copies don't overlap, and each ring closes all the way around what's inside it. My shape alone is ring 0, and each other copy touches the ring just inside its own, by an edge or a corner.
5. The same shape and options get the same answer, on any machine and whatever is screened beside it.
6. A layout covers each square of my room exactly once, with copies of my shape, and cuts off only squares outside the room. Its totals count exactly the tiles that are listed or pictured.
7. No slide or quarter turn of the patterns that `lay` has to try, reversed or not, has fewer cut tiles than the layout that I get. Unless its totals say `pattern reversed`, it's exactly the one that I'd get if none were reversed.
8. Every shape that's accepted gets its verdict, however high I set the effort. No search takes more than 2 GB beyond what the shape itself takes.

## Other rules
### Input and output
- A line with a slash is a whole shape, so a shape of one row is written `###/` in a list.
- A shape's name keeps the periods at the end of its rows.
- One bad shape refuses the whole input, with its line number, before any verdict is printed. Of several, the first is named.
- A shape is refused for its size only if nothing else is wrong with it, and by `lay` whether or not it tiles. Its line is the first of its drawing, even if that's all periods.
- The exit code is 0 whatever the verdicts are, 2 for bad input or a bad option, 101 if the output can't be written, and 141 if its pipe is closed.
- `screen` puts a tab between a shape and its verdict, and prints its totals on standard error.
- `list` takes 1 to 20 squares. It lists a shape and its mirror image as two, unless mirrors are allowed.

### Verdicts
- A ring may enclose a gap, which the next ring has to cover like any other squares.
- A patch isn't always the smallest there is, and `--copies` doesn't limit one that's found from the outline.
- `--effort 0` decides nothing. With it or with `--rings 0`, a shape with a hole stays undecided, and its boards are tried like any other's.
- The shortcuts share three times the steps of `--effort`. A shape that they settle gets its verdict even if the general searches would have run out of effort on it.
- A search that has neither the effort nor the memory to set itself up is out of effort. So a very large shape is `(out of effort)` at the default, and only `(too large)` at a higher one.

### Layouts
- A layout is the pattern's tiles that have a square in the room. A cut tile counts once, even if it falls into pieces.
- If layouts tie in all that README.md names, their tile lines are compared from the top, and at the first drawings that differ, the earlier in byte order wins.
- A tile, whole or cut, is flipped if no turn of my shape gives its uncut form, so a mirror-symmetric shape has none, even in a reversed layout.
- A ROOM of digits, `x` and digits is a rectangle, even if a file has that name, and `-` names a file. A room's empty margins don't count.
- The room is checked before the shapes. It's refused if it can't be read, isn't exactly one good shape or is too large, with a message that begins `tiles: room: `.
- `--plan` changes neither a layout's totals nor the line of a shape that has no layout. `lay` prints no totals on standard error.
