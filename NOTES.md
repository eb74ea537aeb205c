# Notes

## Open questions about the spec

- **Should a seek index (ASPI) in a following tag stop an edit that moves the audio?** One in the
  first tag does. A following tag with no chapters counts as harmless, so its index goes stale.
- **Does an edit count as saved if the disk fails at the last step, when the new file is in place
  but its folder can't be synced?** It exits with 3, since a power cut could still undo it. But the
  edit shows, so a script that tries `add` again without `--id` gets the chapter twice.

## Rules that must always hold

1. An edit never changes my audio.
2. Frames that the editor doesn't know survive an edit byte for byte, inside chapters too, unless
   they're in the chapter that I remove.
3. Every size is read and written the way the tag's version says, nested ones included.
4. If my tag is damaged or can't be rewritten safely, I'm told why, and my file is left alone.
5. An edit changes only what I asked for, and the table of contents stays in step with it.
6. A crash, a full disk or a second edit at the same time never leaves half a file or loses an edit.
7. If a tag that directly follows the first one has chapters, I'm told so, and my file is left alone.
8. An edit that was saved exits with 0, whatever becomes of its report.

## Other rules

- An edit writes the other frames first, then the tables, then the chapters. One that changes
  nothing leaves the file as it is.
- A removed chapter takes its nested frames with it, such as a picture or a link.
- A frame that's flagged "discard if the tag is altered" survives, though ID3v2 says to drop it.
- A tag keeps its size while its frames fit, even if none is left. Otherwise it grows, with 1,024
  bytes of padding. A tag with a footer has no padding.
- A file with no tag gets a 2.3 tag, but only if it starts with MP3 or AAC audio.
- A chapter's byte offsets count from the start of the file, so they move with the audio, even one
  past the end of the file. One that points before the audio is left alone. Changing a time drops
  the offset that went with it.
- Chapters may overlap, leave gaps or have no length. No edit makes one end before it starts, but
  one that already does can be listed and mended. Times aren't compared with the audio's length.
- Chapter frames and ordered tables that were in time order stay so. In any other order, a new
  chapter goes last and nothing moves.
- A table with no chapters sorts last. So one that's emptied but kept moves to the end of its
  parent, and a parent with one in the middle doesn't count as being in time order.
- The first table lists all of the tag's chapters. If there's only one table, `add` uses it even if
  it isn't marked top-level. If there are several and not exactly one is, `add` needs `--table`.
- A table's 256th entry is refused. `add` doesn't nest tables to make room.
- A table that loses its last entry is removed, title and all, unless it holds unrecognized frames.
  The top-level table goes as any other does.
- Damage includes data in the padding, a 2.4 tag with 2.3 sizes, an extended header whose size isn't
  the one that its flags call for, a title that isn't valid text or has a frame inside it, a CHAP or
  CTOC frame inside another, an ID that's used twice, an entry that names nothing, and tables that
  form a loop. For the last three, `list` prints what's there before it fails.
- A tag is damaged too if a whole frame or a footer comes right after its end, since its header
  must have left that out. The start of a WAV or another known format doesn't count as a frame.
  Anything else there, even zeros, is kept as audio.
- A following tag is too damaged to tell if its header, extended header, row of frames, padding or
  footer would be refused in a first tag, or if a frame comes after its end. What its frames hold,
  such as a bad title, doesn't matter.
- A refusal for a following tag says "another tag", and `list` prints nothing before it. It's given
  ahead of anything that's wrong with the first tag, unless that's in the first tag's header.
- A damaged tag is never repaired. Even one bad title stops every command, including the
  `set --title` that would replace it.
- An extended header's CRC and padding size aren't compared with the tag. An edit corrects the
  padding size.
- An unrecognized frame isn't searched for chapters, since it may be an attached file. So one whose
  size is too large can hide chapters, though their bytes survive.
- A frame that an edit changes loses its read-only flag, as the standard asks.
- A title is written as UTF-8 in 2.4, and as Latin-1 or else UTF-16 in 2.3. It can't hold control
  characters. All four encodings are read in both versions. In 2.3, whatever follows the text's
  terminator is ignored, unless it holds a frame.
- If a chapter has several titles, the first is shown, and a new one replaces them all. Several
  values in one 2.4 title are shown with " / " between them.
- An ID is shown and typed with %XX for a space, a percent sign or a byte that isn't visible ASCII.
- In `list`, a row whose ID or table title takes more than 100 bytes isn't lined up with the others.
