# Notes

## Open questions about the spec

None.

## Rules that must always hold

1. An edit never changes my audio.
2. Pictures, links and other frames that the editor doesn't know survive every edit byte for byte,
   inside chapters and tables too, unless they're in the chapter that I name to `remove`.
3. Every size is read and written the way the tag's version says, nested ones included.
4. If my tag is damaged or can't be rewritten safely, I'm told why, and my file is left alone.
5. An edit changes only what I asked for, and the table of contents stays in step with it.
6. A crash, a full disk or a second edit at the same time never leaves half a file or loses an edit.
7. If a following tag has chapters, or is too damaged to tell, I'm only told of "another tag", and
   my file is left alone. That comes ahead of any fault of the first tag, except in its header. Too
   damaged means that a first tag would be refused for the same header, extended header, row of
   frames, padding, footer or frame after its end. What its frames hold doesn't matter.
8. An edit that was saved, with its folder synced, exits with 0, whatever becomes of its report.
9. After an import, my chapters have exactly the times and titles in my notes. Otherwise it's
   refused, and nothing has changed.
10. Importing what `export` printed for the same file, without `--plain`, leaves it byte for byte as
    it was, whatever its titles hold.
11. An import only moves or retitles a chapter that holds an unrecognized frame if its line has the
    same start and title, the same start and end, or the same title, which isn't empty and which as
    many lines as chapters have. The line's end may come from the next line or `--end`, and every
    chapter with the title counts, whether or not it holds a frame.
12. After a shift that succeeds, each chapter covers the same part of the show as before, apart from
    what was put in or cut.
13. Inserting a stretch and then cutting that same stretch gives every chapter its old times back.
14. No option that I give is silently overridden by a repeat of it.

## Other rules

### Saving

- An edit writes the other frames first, then the tables, then the chapters. One that changes
  nothing leaves the file as it is.
- A frame that's flagged "discard if the tag is altered" survives, though ID3v2 says to drop it. One
  that an edit changes loses its read-only flag, as the standard asks.
- A tag keeps its size while its frames fit, even if none is left. Otherwise it grows, with 1,024
  bytes of padding. A tag with a footer has no padding.
- The padding size in an extended header isn't compared with the tag, and an edit corrects it.
- A file with no tag gets a 2.3 tag with its first chapter. If it doesn't start with MP3 or AAC
  audio, every edit is refused, even a shift, since it may have chapters that can't be seen.
- A chapter's byte offsets count from the start of the file, so they move with the audio, even one
  past the end of the file. One that points before the audio is left alone.

### Chapters and tables

- Chapters may overlap, leave gaps or have no length. One that already ends before it starts can be
  listed and mended. Times aren't compared with the audio's length.
- Chapter frames and ordered tables that were in time order stay so. In any other order, a new
  chapter goes last and nothing moves. Chapters that start together keep their stored order, even in
  an import, and new ones go last.
- A table with no chapters sorts last. So one that's emptied but kept moves to the end of its
  parent, and a parent with one in the middle doesn't count as being in time order.
- The first table lists all of the tag's chapters. If there's only one table, `add` uses it even if
  it isn't marked top-level. If there are several and not exactly one is, `add` needs `--table`.
- A table that loses its last entry is removed, title and all, unless it holds unrecognized frames.
- An ID is shown and typed with %XX for a space, a percent sign or a byte that isn't visible ASCII.
- In `list`, a row whose ID or table title takes more than 100 bytes isn't lined up with the others.

### Titles

- A title is written as UTF-8 in 2.4, and as Latin-1 or else UTF-16 in 2.3. It can't hold control
  characters. All four encodings are read in both versions. In 2.3, whatever follows the text's
  terminator is ignored, unless it holds a frame.
- Wherever a Latin-1 title is shown or compared, the bytes 0x80 to 0x9F are read as Windows-1252,
  and the five that it leaves undefined as control characters. No new title is written with them.
- If a chapter has several titles, the first is shown, and a new one replaces them all. Several
  values in one 2.4 title are shown with " / " between them.

### Damage

- Damage includes data in the padding, a 2.4 tag with 2.3 sizes, an extended header whose size isn't
  the one that its flags call for, a title that isn't valid text or has a frame inside it, a CHAP or
  CTOC frame inside another, an ID that's used twice, an entry that names nothing, and tables that
  form a loop. For the last three, `list` prints what's there before it fails, but `export` doesn't.
- A tag is damaged too if a whole frame or a footer comes right after its end. Anything else there,
  even zeros or the start of a WAV, is kept as audio.
- Damage is never repaired, and stops every command, even a shift of no length or the `set --title`
  that would replace a bad title.
- An unrecognized frame isn't searched for chapters, since it may be an attached file. So one whose
  size is too large can hide chapters, though their bytes survive.

### Show notes

- Notes are UTF-8, and a line ends at a line feed, U+2028 or U+2029. A leading byte order mark,
  blank lines, and spaces, tabs and carriage returns around a line are ignored.
- A line's times need a colon, though `--end` doesn't, and may be in one pair of brackets. Spaces or
  tabs come before the title, if any. One dash that stands alone there is dropped, title or not.
- The word after a start and a dash is the end only if all of it, apart from the range's closing
  bracket, is a time. So `0:10 - 0:15am`, `0:10 - 0:60` and `[0:10] - 0:15` have titles and no ends.
- Lines take over chapters in three passes: by start and title, then by title, then by start. In
  each, every remaining line in turn takes the first remaining chapter that fits, in `list`'s order.
  Titles are compared as `export` prints them, and an untitled line fits an untitled chapter.
- New chapters get the lowest IDs of ch1, ch2… that the file wasn't using before the import. A
  wrong `--table` is only refused if there is a new chapter.
- What was in time order, and which table gets the new chapters, are judged before an import.
  Whether a table is empty or too full is judged after it.
- An import or a shift counts a chapter as changed if it stays and its start, end or title changed.
- An import gives the first of these refusals that applies:
  1. The first line that's malformed, isn't UTF-8, has a control character in its title or starts
     before the previous one. It says "line N", counting blank ones.
  2. Notes with no chapters, or a last line with no end, for which it mentions `--end`.
  3. A tag that no command can read.
  4. The first line that ends before it starts, unless its chapter already has those times. It says
     "line N" too.
  5. A chapter that holds an unrecognized frame, and would go or has a line that fails rule 11. It
     names the first of either kind in `list`'s order, and says to `set` or `remove` it first.
  6. Whatever else would stop an edit.
- `export` prints times as M:SS, or H:MM:SS from one hour, with .mmm unless that's zero. It leaves
  out an end if the next line starts there.
- In `export`, a title's control characters (U+0000 to U+001F and U+007F to U+009F), U+2028 and
  U+2029 become spaces, and spaces around it go. If it then starts with a dash, it gets `- ` before
  it, with `--plain` too.

### Shifts

- The stretch that's cut may reach past the largest time.
- A refusal for a chapter names the first in stored order. One that would lose a frame comes ahead
  of one whose times can't be moved.
