# Notes

## Open questions
- Which files are screens? Boards gave them any extension or none, so every regular file in the
  folder and below it is taken for one, apart from those whose names begin with a dot.
- Which terminal should the codes mean? The gallery follows DOS's ANSI.SYS and code page 437, on a
  page that never scrolls. A board's own macros, such as `@X1F` or `|07`, are shown as text.
- How alike is a reworking? The spec doesn't say, so the measure is a guess. It hasn't been tried
  on a real board's files.

## Rules that must always hold
1. Nothing in a file, or in its name, can give orders to my terminal.
2. No file, however damaged, crashes or hangs the gallery.
3. A search finds the words that I can see in the finished picture, in whatever order they were
   drawn, and none that were erased, drawn over or hidden.
4. Files are grouped as one picture exactly when their grids are identical.
5. No file goes missing: it's under some picture, or I'm told that it couldn't be read.
6. A screen that was recolored, moved or given new words is listed as a reworking, and a picture
   is never listed as a reworking of itself.
7. The gallery never changes our files.
