# Notes

## Open questions about the spec

- **Does "unrecognized frames survive" cover a chapter that's being removed?** We take it that a
  chapter's picture or link belongs to the chapter, and goes with it. No other edit drops one.
- **What about a frame that's flagged "discard if the tag is altered"?** ID3v2 says to drop it, and
  SPEC.md says that it survives. It survives.

## Rules that must always hold

1. An edit never changes my audio.
2. Frames that the editor doesn't know survive an edit byte for byte, inside chapters too.
3. Every size is read and written the way the tag's version says, nested ones included.
4. If my tag is damaged or can't be rewritten safely, I'm told why, and my file is left alone.
5. An edit changes only what I asked for, and the table of contents stays in step with it.
6. A crash, a full disk or a second edit at the same time never leaves half a file or loses an edit.
