# Reviews

## 2027-01-08, at 45f5ea2
**No bug found.**

### What I tried
All of it was with the built program. The checkers were written apart from it, and aren't committed.
- **Every shape** of 15 and 16 squares, with and without mirrors, and of 17 with them. None panicked or was undecided. `list` gives the known counts for 1 to 13.
- **Known answers.** 98,000 shapes cut from random repeating patterns all tile by outline. The 2,233 shapes of 15 squares that tile by packing, with or without mirrors, still do at twice the size. 55,000 random, symmetric and nearly tiling shapes were screened and drawn without a panic.
- **Pictures and rings.** I read back over 23,000 patches and 13,000 surrounds from `draw`, and checked their copies, repeats and rings. A separate search agreed with 10,988 verdicts of "no ring fits". It gave up on any that took it too long.
- **Layouts.** 23,799 in random rooms, of which 2,381 were reversed, match byte for byte a brute force that starts from `draw`'s picture. Their plans show the same tiles.
- **Input.** 400 files of up to 3,000 shapes that mix both notations, margins, CRLF, byte order marks and mistakes gave the right names and line numbers. I also tried odd file names, links, pipes, folders, the program's own output, a full output device, and the ends of each option's range.
- **The largest rooms,** open, combed, pillared and hollow. One shape stays within README.md's time and memory.

### For the owner to decide
None of these breaks a rule, but each could cost a user.
1. **`lay` can cut many tiles where none need cutting.** `echo '###/#..' | tiles lay 8x8` gives 22 tiles with 11 cut, though two of them make a 4x2 block, so 16 whole ones fill the room. README.md's own `#./##` in 4x3 gets 6 with 4 cut, where 4 whole ones do. README.md warns of this, but the answer doesn't.
2. **A reversed layout can flip every tile.** In README.md's hall, `####/#...` with `--mirrors` gives `10 tiles (4 whole, 6 cut), 10 flipped, pattern reversed`. That saves one cut, and uses no tile from the mould that was drawn. Without `--mirrors` it isn't reversed, and has 7 cut, which is the open question in NOTES.md.
3. **A huge solid shape takes minutes, even at `--effort 0`.** `screen` on a filled 10,000 by 10,000 square, which the limit allows, took 217 s and 3.9 GB. With `--effort 0` it took longer, 346 s and 6.6 GB, to say "undecided". At 5,000 a side the times were 45 s and 82 s, and `lay` took 48 s to refuse it. These ran three at a time. I don't call it a bug only because no tile designer has a drawing of 25 MB or more.
4. **The box limit doesn't bound memory.** `draw` takes 2.2 GB for an L with arms of 10,000, and 7.8 GB on four cores for a file of four, which is only 120 KB.
5. **A plain hole can leave a shape undecided.** A row of 1,200 squares above `#.#/###` has a hole that no copy can fill, but gets `undecided: found 0 rings, and no patch of up to 3 copies (out of effort)`. `--effort 20000` settles it.
6. **One notched bar can take over a minute.** `#########################/##########..#############` with `--mirrors` took 70 s, and stayed undecided.

## 2027-01-08, at 9aaa465
A second review of the same code, which looked where the first didn't. **One minor bug, and no wrong verdict.**

### The bug: a raised `--effort` can use up the memory, and later shapes get no verdict
It takes an unusually long shape, but one that's well within the limit: this file is 20 KB, and its largest box has 60,000 places.
```
python3 -c "print('##/\n' + '#'*20000 + '/#.#/###\n###/#.#')" > long.txt
tiles screen long.txt --effort 10000000
```
**The right answer** is three verdicts and exit code 0, as at the default effort. There the long shape is "undecided … (out of effort)", for which README.md says to raise `--effort`, with no warning about memory. That shape has a hole, so it should get "cannot tile: no ring fits" or stay undecided. By rule 6 of NOTES.md, `###/#.#` should tile by half turns whatever is screened beside it.

**What it did,** on a machine with 24 GB: it printed the first verdict, ran for 12 minutes, reached 9.6 GB, and stopped with "The program ran out of memory", a stack trace and exit code 102. The other two shapes got no verdict.

To see it in 0.1 s, make the row 100,000 long and give `--copies 0 --effort 100000000`. Shorter rows are settled with `--effort 1000000`: 2,000 takes 0.4 GB, 4,000 takes 1.4 GB, and 10,000 (with `--copies 0`) takes 9 GB.

### What I tried
All of it was with the built program. The checkers were written apart from it, and aren't committed.
- **Ring counts above 0.** A SAT solver agreed that no further ring fits for 3,077 verdicts, including all 892 of "2 rings and no more" among the shapes of 7 to 15 squares, with and without mirrors. It gave up on one more, the fourth ring of `...###/..##../####../###.../.#....` with mirrors.
- **Options together.** 448 mixes of `--mirrors`, `--copies`, `--rings` and `--effort`, each on over 140 shapes of every kind of verdict. `screen`, `draw` and `lay` agreed, and no "undecided" contradicted the shape's full verdict.
- **The shortcuts' limits.** 6,000 hooks, stairs, combs and blobs, aimed at 30 long and at 32, 48 and 64 squares, kept their verdicts when turned or flipped and screened in reverse order, unless they ran out of effort. With `--rings 0`, which leaves the boards to the general search, 15,173 tilings kept their verdicts, and 8,106 other cases had no patch of up to 8 copies.
- **Larger surveys.** All 192,622,052 shapes of 18 squares were settled with mirrors, in 281 s and 1.8 GB. `list` gives the known counts for 14 to 20, with and without mirrors.
- **The surroundings.** Answers were the same on one core, on valgrind's processor, with a small stack, and through slow and nonblocking pipes that stalled for a minute. Typing a shape at a terminal works.
- **Time and memory** for enlarged shapes, bars of up to 100,000, holed and notched squares, 5,835 notched and bumpy bars, and every shape of 7 squares in the largest room at once (7 s and 171 MB).

### For the owner to decide
1. **A notched bar of just 28 squares stays undecided,** where README.md mentions 38. `###############/######..#######` with `--mirrors` takes 29 s, and ten times the effort takes 232 s and doesn't settle it.
2. **A finely drawn shape can lose a plain tiling.** `...#.#./#.####./#######/#......` tiles by half turns. Enlarged 200 times, to 1,400 by 800, it gets `undecided: found 0 rings (out of effort)` with `--mirrors`. README.md says that a large shape can run out of effort, but not from what size.
