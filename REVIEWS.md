# Reviews

## 2027-01-07, of d56e12f
I ran the built program in a terminal, and found three bugs. In the files below, ESC is the escape
byte, blocks are bytes of code page 437, and the spaces around a code aren't in the file.

### Bugs
1. **A save overwrites an original screen if its folder is renamed during the visit.**
   - Input: screens/rules.txt has `ESC[1;31m Rules`. Start inside screens/, and give the folder as
     `../screens` or by its full path. Enter and `s` rightly say "Not saved:". From another shell,
     rename screens/ to archive/, and press `s` again.
   - Right: "Not saved:" again, and the file is untouched. The gallery never changes our files
     (NOTES.md, rule 8), and this visit didn't save that one.
   - Seen: "Saved rules.txt". The original now has just "Rules" and LF, and its codes are gone for
     good. The same happens if the folder was given by a link that's then pointed elsewhere. It
     doesn't if the folder was given as `.`.
2. **Black lettering on a colored background loses every █ when it's saved.**
   - Input: `ESC[30;47m`, a space, `█▀▀█` and a space. Press Enter and `s`.
   - Right: " █▀▀█", which is what the same file saves in blue (`ESC[34;47m`). The blocks are plain
     to see, and the saved text has the characters that I can see (rule 11).
   - Seen: "  ▀▀". A logo is left in scraps, and so is one in reverse video (`ESC[7m`). A big H
     drawn in █ after `ESC[30;47m ESC[2J` says "Saved a.txt", and that file is empty.
3. **On a narrow terminal, a save moves the view off the last row.** This one is slight.
   - Input: long.ans has "line 1" to "line 100". At 40 columns by 24 rows, press Enter, End, `s`,
     and then a key with no job, such as `x`.
   - Right: the view stays at the end, as in case 5 of the ticket on saving.
   - Seen: the title goes from row 80 to row 79, and line 100 is out of view. A file with several
     pages does it at 70 columns too, but not at 80.

### For the owner to decide
I saw each of these. They follow from the rules, or from gaps that README.md or NOTES.md names.
- **Should a █ that can't be seen be saved?** `ESC[34;44m ESC[2J █▀▀█` is a plain blue screen, but
  it saves "█  █", and a filter for █ finds it.
- **May one screen's save replace another's?** WELCOME.001 and WELCOME.002 both save as WELCOME.txt.
  The second replaces the first with no warning, even in the same visit.
- **Should a save notice a file that appears while it's being written?** One that another program
  made under that name, in the folder of screens, was replaced. The timing has to be very close.
- **Should a killed save's draft be cleared away?** It left a hidden, partial ".saving-….txt".
- **Should the folder have a limit?** 100 files of 40 KB, each painting 10,000 wide rows, took
  2.7 GB. A thousand such files would use up most machines' memory.
- **Should more files be read as UTF-8?** One that's cut off inside its last character is garbled
  throughout, with "Γòö" for "╔". One with only "Sysop’s board" shows "SysopΓÇÖs board".
- **Should a skipped color be able to hide words?** `ESC[30m ESC[48;5;15m there` is black on white
  on a modern terminal. Here it's black on black, so the word is gone.
- **How much may a stray code swallow?** After an `ESC P` from line noise, three lines of plain text
  vanished with no warning, because the last ended in a bell. With no bell, the rule is one line.
- **Should very short screens be reworkings?** "Closed" doesn't list "Closed for repairs".

### What else I tried, and found right
- 100 generated files, with 150 pages of moves, erasing, hidden text, clears and unknown codes. Each
  saved page matched a separate model of the terminal, in its name and text.
- File names that aren't UTF-8, or have a line break, an escape code, several dots or 255 bytes.
- Saving over a folder, a pipe, links, a hard link to a screen and a read-only file. Starting in,
  below and above the folder of screens, or through a link. Removing either folder during a visit.
- Pictures of 10,000, 10,001 and 2,147,483,648 rows, and a file that ends inside a code.
- Bursts of keys, a pasted filter, and terminals from 1 by 1 to 300 by 90.
- An owl that was moved, recolored or given pages of new words. Each was listed as a reworking.
- 5,000 screens and one of 790 KB, all with one logo. They opened in 0.6 s, and `r` on the large one
  took 5.5 s, which is within what README.md says.

## 2027-01-07, a second look, of 5db6132
The review above was mostly about saving, so I looked at reworkings, the keys, the terminal and old
files' oddities, all in the built program. I found one slight bug. The code hasn't changed, so the
three above are still open. Files are written out as above.

### Bug
1. **After the terminal grows, the title gives the wrong row or column.**
   - Input: long.ans has "line 1" to "line 100". At 80 columns by 24 rows, press Enter and End, and
     then make the terminal 50 rows tall.
   - Right: "row 53 of 100", since the title gives the first row in view, and that's now line 53.
   - Seen: "row 79 of 100", until the next key or resize. Columns do the same: scroll a picture of
     79 columns to its right edge at 60, and widen the terminal to 80. All of it is in view, under
     "column 20 of 79".

### For the owner to decide
I saw each of these. They follow from the rules, or from gaps that README.md or NOTES.md names.
- **Should a plain box or a colored screen be enough to make short screens reworkings?** "Welcome to
  the Owl BBS" and "Access denied", each centered in the same box of 42 by 3, are "52% alike".
  `ESC[44m ESC[2J Goodbye!` and `ESC[41m ESC[2J Access denied` are 38% alike, and a short message
  on blue lists an empty magenta screen at 66%. They have a third in common, which you said is
  enough. But you also said that a box or a ruled line isn't, and README.md says that's tested.
- **Is a plain table artwork?** Two screens with no word in common are reworkings, "<1% alike", if
  each has a ruled table of 7 by 5 cells that are 6 columns wide, as a calendar does.
- **Should a logo of letters or signs count?** One drawn in `/ \ _ |` isn't found with eight new
  lines under it. Nor is your NIGHT OWL logo drawn in `#`, with four.
- **Should the same words, laid out again, be a reworking?** Ten lines of text show "0 found" for a
  copy that's centered line by line, double-spaced or put in capitals. So do ten full rows of 80
  columns, for a copy that only adds CR LF after each.
- **Should the gallery read its own saves back as they were?** Those ten full rows, saved with `s`
  and put among the screens, come out double-spaced, and don't list their original.
- **Should a save be able to replace a screen that's just outside the folder on show?** Start in
  screens/, browse only 1994/, and save 1994/rules.ans. The original screens/rules.txt is replaced.
- **Should a UTF-8 screen keep characters that a PC lacks?** `•`, `←`, `—`, curly quotes and `╭` are
  shown and saved as `?`. So "╔═╗ Привет" and "╔═╗ Прощай" are grouped as one picture.
- **Should a SAUCE record count if padding follows it?** XMODEM pads an upload with Ctrl-Z. A screen
  of 132 columns then wraps at 80, with no warning. A CR LF after the record does the same.
- **Where does a tune end?** No rule says. One that spans two lines, as in
  `ESC[MFT120 O3 CR LF L8 CDE ♫`, is drawn as text. And `ESC[M Welcome to the jukebox ♫`, where the
  code means "delete a line", loses its words.
- **Should hidden subfolders be mentioned?** 1994/.old/c.ans isn't shown, counted or reported.

### What else I tried, and found right
- 200 copies of your logo, in █ or ▓, moved, recolored by cell, row or letter, and put on colored
  or shaded screens among scattered words. Each was listed as a reworking.
- Saving the samples' pages and showing the saves. Each listed its original, at 92% or more.
- Filters with accents, ß, Greek letters, odd spaces, a pasted escape code and 100 characters.
- Reworkings of reworkings and back, clicks, the wheel, and long lists of files.
  After each of 12 runs of 120 random keys, clicks and resizes, Esc led home and `q` quit cleanly.
- Names such as CON, `C:\BBS\HI.ANS`, `*.ans` and a.txt.ans, a path of 6,000 bytes, and 50,000
  copies of one screen.
- Ctrl-Z and `fg`, closing the terminal, input or output that isn't a terminal, and NO_COLOR.
- A save beyond the shell's limit on file size. It said "Not saved:" and left nothing behind.
- Seven files of nearly 1,000,000 bytes of clears, erases or color codes, at 255 columns. The
  slowest opened in 2.6 s, which is within what README.md says.
