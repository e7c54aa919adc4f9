# Notes

## Open questions
- SPEC.md doesn't define a ring. Here it's a set of copies that covers every square touching the rings inside it, by an edge or a corner. It may enclose gaps, which the next ring has to cover like any other squares. Should a ring that encloses a gap count? If not, some shapes would get one ring fewer.
- SPEC.md doesn't say whether mirror images are allowed by default. Here they aren't, since most tiles have a face and a back. Quarter turns are always allowed.

## Rules that must always hold
1. A repeating patch covers its wraparound board with no gap and no overlap.
2. I'm told that my shape can't tile only when a ring search has tried everything. A search that stops early leaves it undecided.
3. No copy is a mirror image unless I allowed mirror images.
4. A surround is real: its copies don't overlap, and each ring closes all the way around what's inside it.
5. The same shape and options get the same answer, on any machine and whatever is screened beside it.
