# Notes

## Rules that must always hold
1. Nothing in a file, or in its name, can give orders to my terminal.
2. No file, however damaged, crashes or hangs the gallery.
3. A search finds just the words that I can see on that page, in whatever order they were drawn,
   and none that were erased, drawn over or hidden within it.
4. Pages, from one file or many, are grouped as one picture exactly when their grids are identical.
5. No file goes missing: it's under some picture, or I'm told that it was left out. Nor does a page:
   it's under some picture, or I'm told that its file is an animation or was left out.
6. Within the limits on likeness, a screen that was recolored, moved or given new words is listed as
   a reworking, and one that keeps another's logo is listed however much of the text is new.
7. If one picture is listed as a reworking of another, the other is listed for it too, and none is
   listed for itself.
8. The gallery never changes our files.
9. In an open picture, two of the PC's 16 colors are never sent as the same one, to any terminal
   that has color.
10. From any page, `n` and `p` reach every shown page of that file, in order, and never another
    file's.
11. Every character that I can see on a page is in its saved text, in its own row and column, and
    hidden writing isn't.
12. I'm told "Saved" only if the whole text is in the file.
13. An open picture's title gives the first row and column that are in view. If it has no room for
    both those and its page's label, it keeps the label and drops the row and column.

## Other rules
Files
- Every regular file in the folder and below it is a screen, unless its name or its subfolder's
  begins with a dot.
- A link, a pipe, a device, or a file or subfolder that can't be read is left out, and reported as a
  file over the limits is. The exit code is still 0.
- The folder is read once, at the start. Pictures are in order of their first files' paths, and then
  of page. Case only breaks a tie, with the capital first.
- A picture ends at Ctrl-Z or at its SAUCE record, whose credits aren't shown or searched. It's 80
  columns wide, unless that record gives a width from 1 to 255.
- A file that's valid UTF-8 is read as such if it has a byte-order mark, or one of the PC's
  characters beyond ASCII.

Drawing
- Codes mean what they did in DOS's ANSI.SYS and code page 437, on a canvas that never scrolls. The
  known ones are ESC [ with A to H, f, J, K, m, s or u, ESC 7 and 8, and modes 7 and 33. A board's
  own macros, such as `@X1F` or `|07`, are shown as text.
- ESC P, ESC ], ESC X, ESC ^ and ESC _ are skipped up to a bell that comes before any CR, LF or ESC,
  or else up to the next code if that's ESC \. Otherwise they end with their line, or at the next
  code.
- Filling the last column wraps at once, so a full row followed by CR LF leaves a blank row.
- LF alone starts a new line, a tab goes no further than the last column, and a bell is silent.
  Control bytes with no job, such as ♥, are drawn.
- Rows are counted from the top of the whole picture. A number in a code counts as 65,535 at most,
  and the cursor stops at row 2,147,483,648.
- Erasing leaves the current background. Erasing the screen paints only its first 25 rows with it.
- A █ is a character even where it blends in, so it's saved, found and told from a space. It's
  nothing only if it's concealed, or black on black.
- Nothing blinks. Blinking is a bright background if the file asks for iCE colors, and is otherwise
  ignored. Codes for 256 or more colors are skipped.

Pages
- Colors and modes carry on across a clear, and a row that it paints counts toward an animation.
- A file with no page is shown as it ends, which is blank or one color.
- Only a file with several pages has labels such as "p2", and they aren't searched.
- The overview's count of files, and a "+1", count each file once.
- A tile goes by its first file and page, so if an earlier file also draws an animation's last page,
  only `f` tells of the animation. An open picture, and the list of its reworkings, go by the file
  and page that I came by.

Keys and titles
- `n`, `p` and `r` ignore the filter.
- `n` and `p` do nothing at either end, and aren't offered for an animation. One Esc goes back,
  however many pages were turned.
- The list of files starts at its first line. Enter closes it, so Esc from the page that it opens
  goes back to where I pressed `f`.
- A long name is cut short before its label is, except under `f`, where it wraps. A title that has
  no room for "row 80 of 100, column 1 of 8" says "row 80, column 1".

Saving
- Each saved row ends in LF. Colored spaces are dropped as others are, though a row of them counts
  toward the limit of 10,000, which goes by the rows in the title.
- The name has ".txt" from its last dot on. An animation's has its page's number too, with no
  commas: "film-p1000.txt".
- A file that's replaced keeps its permissions.
- A save that's allowed still works after folders or links are renamed, moved or pointed elsewhere.
- If the gallery can't tell where I started, it still opens, but replaces only its own saves.
- The key that takes "Saved" or "Not saved:" away also does its usual job. The mouse and a resize
  leave the message there. It covers all the lines that list the keys, so the picture doesn't move.
- If the disk fails just after the file is in place, the line is "Saved a.txt, but the disk may not
  keep it".
- A save that's killed leaves the old file or the new one, and perhaps a hidden ".saving-….txt".

Searching and comparing
- Grids are identical if their cells' characters, colors and positions are. Hidden writing, colors
  that can't be seen and trailing blanks don't count.
- A filter's word can be part of a longer one, but can't span a gap or two rows. Lettering that's
  built from blocks isn't read. A file's name includes its subfolders.
- Likeness counts only the patches in parts that moved together. A part needs 16 patches, which a
  word of three letters has, or else all of the smaller screen's.
- Colors and position are ignored, so a recolored copy is "100% alike". But in an area of only █ or
  only spaces, the colors make the shapes. So a copy that has new stripes in a slab, or is put on a
  colored screen, shows less: about 98% for a screenful of text, and 53% for one letter.
- A copy with new words is 99% at most, even if they only repeat the old ones. One that's listed for
  its artwork can have any figure, down to "<1% alike".
- Artwork is the characters from ░ to ▀ (0xB0 to 0xDF), and not ■ or colored spaces.
- A black gap counts as a black █ in artwork if it has a colored background on both sides, or runs
  from the left edge to one. Unlike a █, it adds nothing to the "% alike", so a logo of fewer than
  24 corners that's redrawn as gaps isn't listed unless it keeps its words. Where just part of a
  logo turns black, in either way, the other parts lose their corners near it.
- A corner is a character where a stroke ends or turns. A loose speck or dash has none, and nor does
  the end of a row of eight ─ or ═. Inside an area of one character, the colors make the corners.
- A corner is still in place if it has moved with the others, and its character is laid out as
  before for 12 columns on each side and a row above and below. So a logo loses corners where new
  artwork of that character comes so near. Only a screen's first 16 corners of each shape count.

Previews and colors
- A preview shows about one screenful, from the first row that has anything on it.
- On a terminal with 16 colors, brown is that terminal's own dark yellow (codes 33 and 43), in the
  open picture and in the previews. A preview blends neighboring colors, so where red and brown are
  evenly mixed it shows red.
