# Reviews

## 2027-01-08, at 45f5ea2
**No bug found.**

### What I tried
All of it was with the built program. The checkers were written apart from it, and aren't committed.
- **Every shape** of 15 and 16 squares, with and without mirrors, and of 17 with them. None panicked or was undecided. `list` gives the known counts for 1 to 13.
- **Known answers.** 98,000 shapes cut from random repeating patterns all tile by outline. The 2,233 shapes of 15 squares that tile by packing, with or without mirrors, still do at twice the size. 55,000 random, symmetric and nearly tiling shapes were screened and drawn without a panic.
- **Pictures and rings.** I read back over 23,000 patches and 13,000 surrounds from `draw`, and checked their copies, repeats and rings. A separate search agreed with 10,988 verdicts of "no ring fits". It gave up on any that took it too long.
- **Layouts.** 23,799 in random rooms, of which 2,381 were reversed, match byte for byte a brute force that starts from `draw`'s picture. Their plans show the same tiles.
- **Input.** 400 files of up to 3,000 shapes that mix both notations, margins, CRLF, byte order marks and mistakes gave the right names and line numbers. I also tried odd file names, links, pipes, folders, the program's own output, a full output device, and the ends of each option's range.
- **The largest rooms,** open, combed, pillared and hollow. One shape stays within README.md's time and memory.

### For the owner to decide
None of these breaks a rule, but each could cost a user.
1. **`lay` can cut many tiles where none need cutting.** `echo '###/#..' | tiles lay 8x8` gives 22 tiles with 11 cut, though two of them make a 4x2 block, so 16 whole ones fill the room. README.md's own `#./##` in 4x3 gets 6 with 4 cut, where 4 whole ones do. README.md warns of this, but the answer doesn't.
2. **A reversed layout can flip every tile.** In README.md's hall, `####/#...` with `--mirrors` gives `10 tiles (4 whole, 6 cut), 10 flipped, pattern reversed`. That saves one cut, and uses no tile from the mould that was drawn. Without `--mirrors` it isn't reversed, and has 7 cut, which is the open question in NOTES.md.
3. **A huge solid shape takes minutes, even at `--effort 0`.** `screen` on a filled 10,000 by 10,000 square, which the limit allows, took 217 s and 3.9 GB. With `--effort 0` it took longer, 346 s and 6.6 GB, to say "undecided". At 5,000 a side the times were 45 s and 82 s, and `lay` took 48 s to refuse it. These ran three at a time. I don't call it a bug only because no tile designer has a drawing of 25 MB or more.
4. **The box limit doesn't bound memory.** `draw` takes 2.2 GB for an L with arms of 10,000, and 7.8 GB on four cores for a file of four, which is only 120 KB.
5. **A plain hole can leave a shape undecided.** A row of 1,200 squares above `#.#/###` has a hole that no copy can fill, but gets `undecided: found 0 rings, and no patch of up to 3 copies (out of effort)`. `--effort 20000` settles it.
6. **One notched bar can take over a minute.** `#########################/##########..#############` with `--mirrors` took 70 s, and stayed undecided.
