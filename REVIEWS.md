# Reviews

## 2027-01-07, of d56e12f
I ran the built program in a terminal, and found three bugs. In the files below, ESC is the escape
byte, blocks are bytes of code page 437, and the spaces around a code aren't in the file.

### Bugs
1. **A save overwrites an original screen if its folder is renamed during the visit.**
   - Input: screens/rules.txt has `ESC[1;31m Rules`. Start inside screens/, and give the folder as
     `../screens` or by its full path. Enter and `s` rightly say "Not saved:". From another shell,
     rename screens/ to archive/, and press `s` again.
   - Right: "Not saved:" again, and the file is untouched. The gallery never changes our files
     (NOTES.md, rule 8), and this visit didn't save that one.
   - Seen: "Saved rules.txt". The original now has just "Rules" and LF, and its codes are gone for
     good. The same happens if the folder was given by a link that's then pointed elsewhere. It
     doesn't if the folder was given as `.`.
2. **Black lettering on a colored background loses every █ when it's saved.**
   - Input: `ESC[30;47m`, a space, `█▀▀█` and a space. Press Enter and `s`.
   - Right: " █▀▀█", which is what the same file saves in blue (`ESC[34;47m`). The blocks are plain
     to see, and the saved text has the characters that I can see (rule 11).
   - Seen: "  ▀▀". A logo is left in scraps, and so is one in reverse video (`ESC[7m`). A big H
     drawn in █ after `ESC[30;47m ESC[2J` says "Saved a.txt", and that file is empty.
3. **On a narrow terminal, a save moves the view off the last row.** This one is slight.
   - Input: long.ans has "line 1" to "line 100". At 40 columns by 24 rows, press Enter, End, `s`,
     and then a key with no job, such as `x`.
   - Right: the view stays at the end, as in case 5 of the ticket on saving.
   - Seen: the title goes from row 80 to row 79, and line 100 is out of view. A file with several
     pages does it at 70 columns too, but not at 80.

### For the owner to decide
I saw each of these. They follow from the rules, or from gaps that README.md or NOTES.md names.
- **Should a █ that can't be seen be saved?** `ESC[34;44m ESC[2J █▀▀█` is a plain blue screen, but
  it saves "█  █", and a filter for █ finds it.
- **May one screen's save replace another's?** WELCOME.001 and WELCOME.002 both save as WELCOME.txt.
  The second replaces the first with no warning, even in the same visit.
- **Should a save notice a file that appears while it's being written?** One that another program
  made under that name, in the folder of screens, was replaced. The timing has to be very close.
- **Should a killed save's draft be cleared away?** It left a hidden, partial ".saving-….txt".
- **Should the folder have a limit?** 100 files of 40 KB, each painting 10,000 wide rows, took
  2.7 GB. A thousand such files would use up most machines' memory.
- **Should more files be read as UTF-8?** One that's cut off inside its last character is garbled
  throughout, with "Γòö" for "╔". One with only "Sysop’s board" shows "SysopΓÇÖs board".
- **Should a skipped color be able to hide words?** `ESC[30m ESC[48;5;15m there` is black on white
  on a modern terminal. Here it's black on black, so the word is gone.
- **How much may a stray code swallow?** After an `ESC P` from line noise, three lines of plain text
  vanished with no warning, because the last ended in a bell. With no bell, the rule is one line.
- **Should very short screens be reworkings?** "Closed" doesn't list "Closed for repairs".

### What else I tried, and found right
- 100 generated files, with 150 pages of moves, erasing, hidden text, clears and unknown codes. Each
  saved page matched a separate model of the terminal, in its name and text.
- File names that aren't UTF-8, or have a line break, an escape code, several dots or 255 bytes.
- Saving over a folder, a pipe, links, a hard link to a screen and a read-only file. Starting in,
  below and above the folder of screens, or through a link. Removing either folder during a visit.
- Pictures of 10,000, 10,001 and 2,147,483,648 rows, and a file that ends inside a code.
- Bursts of keys, a pasted filter, and terminals from 1 by 1 to 300 by 90.
- An owl that was moved, recolored or given pages of new words. Each was listed as a reworking.
- 5,000 screens and one of 790 KB, all with one logo. They opened in 0.6 s, and `r` on the large one
  took 5.5 s, which is within what README.md says.
