# Notes

## Rules that must always hold
1. Entries from one file come out in the order they were written, and none is lost.
2. No entry is printed twice, however its log is rotated.
3. The stream is in time order, apart from entries marked late. An entry is marked only if one with a later time has already been printed.
4. A stack trace stays with its entry, with no other file's lines inside it.
5. A half-written line isn't printed until its ending arrives.
6. A silent file never delays another file's entry by more than the limit.
