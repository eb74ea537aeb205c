# Notes

## Open questions about the spec

None.

## Rules that must always hold

1. An edit never changes my audio.
2. Frames that the editor doesn't know survive an edit byte for byte, inside chapters too, unless
   they're in the chapter that I remove.
3. Every size is read and written the way the tag's version says, nested ones included.
4. If my tag is damaged or can't be rewritten safely, I'm told why, and my file is left alone.
5. An edit changes only what I asked for, and the table of contents stays in step with it.
6. A crash, a full disk or a second edit at the same time never leaves half a file or loses an edit.
7. If a tag that directly follows the first one has chapters, I'm told so, and my file is left alone.
8. An edit that was saved exits with 0, whatever becomes of its report.
9. After an import, my chapters have exactly the times and titles in my notes. Otherwise it's
   refused, and nothing has changed.
10. Importing what `export` printed for the same file, without `--plain`, leaves it byte for byte as
    it was, whatever its titles hold.
11. An import never loses a picture, a link or any other unrecognized frame.
12. After a shift that succeeds, each chapter covers the same part of the show as before, apart from
    what was put in or cut.
13. Inserting a stretch and then cutting that same stretch gives every chapter its old times back.
14. An import only moves or retitles a chapter that holds a picture, a link or another unrecognized
    frame if its line has the same start and title, the same start and end, or the same title, which
    isn't empty and which as many lines as chapters have.
15. No option that I give is silently overridden by a repeat of it.

## Other rules

- An edit writes the other frames first, then the tables, then the chapters. One that changes
  nothing leaves the file as it is.
- An edit isn't saved until its folder is synced. If that fails, it exits with 3 though it may show.
- `remove` takes a chapter's nested frames with it, such as a picture or a link.
- A frame that's flagged "discard if the tag is altered" survives, though ID3v2 says to drop it.
- A tag keeps its size while its frames fit, even if none is left. Otherwise it grows, with 1,024
  bytes of padding. A tag with a footer has no padding.
- A file with no tag gets a 2.3 tag, but only if it starts with MP3 or AAC audio.
- A chapter's byte offsets count from the start of the file, so they move with the audio, even one
  past the end of the file. One that points before the audio is left alone. Changing a time drops
  the offset that went with it.
- Chapters may overlap, leave gaps or have no length. No edit makes one end before it starts, but
  one that already does can be listed and mended. Times aren't compared with the audio's length.
- Chapter frames and ordered tables that were in time order stay so. In any other order, a new
  chapter goes last and nothing moves.
- A table with no chapters sorts last. So one that's emptied but kept moves to the end of its
  parent, and a parent with one in the middle doesn't count as being in time order.
- The first table lists all of the tag's chapters. If there's only one table, `add` uses it even if
  it isn't marked top-level. If there are several and not exactly one is, `add` needs `--table`.
- A table's 256th entry is refused. `add` doesn't nest tables to make room.
- A table that loses its last entry is removed, title and all, unless it holds unrecognized frames.
  The top-level table goes as any other does.
- Damage includes data in the padding, a 2.4 tag with 2.3 sizes, an extended header whose size isn't
  the one that its flags call for, a title that isn't valid text or has a frame inside it, a CHAP or
  CTOC frame inside another, an ID that's used twice, an entry that names nothing, and tables that
  form a loop. For the last three, `list` prints what's there before it fails.
- A tag is damaged too if a whole frame or a footer comes right after its end, since its header
  must have left that out. The start of a WAV or another known format doesn't count as a frame.
  Anything else there, even zeros, is kept as audio.
- A following tag is too damaged to tell if its header, extended header, row of frames, padding or
  footer would be refused in a first tag, or if a frame comes after its end. What its frames hold,
  such as a bad title, doesn't matter.
- A seek index (ASPI) in a following tag doesn't stop an edit that moves the audio, and goes stale.
- A refusal for a following tag says "another tag", and `list` prints nothing before it. It's given
  ahead of anything that's wrong with the first tag, unless that's in the first tag's header.
- A damaged tag is never repaired. Even one bad title stops every command, including the
  `set --title` that would replace it.
- An extended header's CRC and padding size aren't compared with the tag. An edit corrects the
  padding size.
- An unrecognized frame isn't searched for chapters, since it may be an attached file. So one whose
  size is too large can hide chapters, though their bytes survive.
- A frame that an edit changes loses its read-only flag, as the standard asks.
- A title is written as UTF-8 in 2.4, and as Latin-1 or else UTF-16 in 2.3. It can't hold control
  characters. All four encodings are read in both versions. In 2.3, whatever follows the text's
  terminator is ignored, unless it holds a frame.
- Wherever a Latin-1 title is shown or compared, the bytes 0x80 to 0x9F are read as Windows-1252,
  and the five that it leaves undefined as control characters. No new title is written with them.
- If a chapter has several titles, the first is shown, and a new one replaces them all. Several
  values in one 2.4 title are shown with " / " between them.
- An ID is shown and typed with %XX for a space, a percent sign or a byte that isn't visible ASCII.
- `--help` prints the help and does nothing else, even if it's given twice.
- In `list`, a row whose ID or table title takes more than 100 bytes isn't lined up with the others.

### Show notes

- Notes are UTF-8, and a line ends at a line feed, U+2028 or U+2029. A leading byte order mark,
  blank lines, and spaces, tabs and carriage returns around a line are ignored.
- A line is START or START-END, perhaps in one pair of round or square brackets, then spaces or tabs
  and the title, if any. Its times need a colon, though `--end` doesn't. One dash (-, – or —) that
  stands alone before the title is dropped, even if no title follows.
- The word after a start and a dash is the end only if all of it, apart from the range's closing
  bracket, is a time. So `0:10 - 0:15am`, `0:10 - 0:60` and `[0:10] - 0:15` have titles and no ends.
- Lines take over chapters in three passes: by start and title, then by title, then by start. In
  each, every remaining line in turn takes the first remaining chapter that fits, in `list`'s order.
  Titles are compared as `export` prints them, and an equal one stays as it's stored. An untitled
  line and an untitled chapter have the same title.
- For rule 14, a line's end is the one that it would give its chapter, even from the next line or
  `--end`. Every line and chapter with the title counts, whether or not it holds a frame.
- A chapter that's taken over changes as by `set`. It counts as changed if its start, end or title
  did. Other lines are listed as by `add`, with the lowest IDs of ch1, ch2… that the file wasn't
  using before the import. Other chapters go as by `remove`.
- `import --table` isn't looked up unless a chapter is added, so only then is a wrong ID refused.
- An import is one edit. What was in time order, and which table gets the new chapters, are judged
  before it. Whether a table is empty or too full is judged after it.
- Chapters that start together keep their stored order, not the notes' order, and new ones go last.
- An import gives the first of these refusals that applies:
  1. The first line that's malformed, isn't UTF-8, has a control character in its title or starts
     before the previous one. It says "line N", counting blank ones.
  2. Notes with no chapters, or a last line with no end, for which it mentions `--end`.
  3. A tag that no command can read.
  4. The first line that ends before it starts, unless its chapter already has those times. It says
     "line N" too.
  5. A chapter that holds an unrecognized frame, and would go or has a line that fails rule 14. It
     names the first of either kind in `list`'s order, and says to `set` or `remove` it first.
  6. Whatever else would stop an edit.
- `export` prints times as M:SS, or H:MM:SS from one hour, with .mmm unless that's zero. It leaves
  out an end if the next line starts there.
- In `export`, a title's control characters (U+0000 to U+001F and U+007F to U+009F), U+2028 and
  U+2029 become spaces, and spaces around it go. If it then starts with a dash, it gets `- ` before
  it, with `--plain` too.
- `export` refuses whatever `list` refuses, and then prints nothing.

### Shifts

- `--insert` makes every start at or after TIME, and every end after TIME, later by LENGTH. A
  chapter with no length moves whole. It's refused if a time would pass 1193:02:47.295.
- `--cut` makes every time after the stretch earlier by LENGTH, and every time within it TIME. The
  stretch may reach past the largest time.
- A cut drops a chapter that had some length and is left with none, as by `remove`. One that had no
  length, or ended before it started, stays.
- Times change as by `set`. A chapter counts as changed if it stays and its start or end moved.
- A chapter that ends before it starts only stops a shift that would move it and leave it so.
- A shift never adds a tag. Even with a LENGTH of zero, it refuses a tag that no command can read,
  and a file with no tag that isn't MP3 or AAC, which may have chapters that this program can't see.
- A refusal for a chapter names the first in stored order. One that would lose a frame comes ahead
  of one whose times can't be moved.
