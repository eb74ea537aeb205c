# Reviews

## 2027-01-06, at 3d70ebe

**No bug found.**

### What was tried

All of it ran through the built program.

- 26,000 shifts and imports on 6,500 drawn files, checked by a separate reader and a model of
  `shift`. They mixed both versions, footers, nested tables, pictures, byte offsets, odd titles,
  ties, empty and backward chapters, and the largest times. Every export was imported again, and
  every insert that succeeded was cut again.
- Notes that were empty, doubled, cut short, in UTF-16 or piped from `export`.
- A tag cut short at every byte, after another tag, inside a frame, inside a WAV and after the audio.
- 36 shifts at once through three paths to one file, a file replaced during a shift, 60 signals
  during shifts, links, long and odd file names, and closed or full output. No file was left half
  written.
- A full 256 MiB tag with a million chapters. `list`, `import` and `shift` each took 3 to 6 s.

### For the owner to decide

Each of these was seen, and could hurt a user, but is documented or could fairly be wanted. The
likeliest come first. Unless it says otherwise, the file has chapters at 0:00-0:10, 0:10-0:20 and
0:20-1:00.

1. **Only the last of a repeated option counts.** `shift --at 5 --insert 30 --at 40 --insert 10`,
   as for two ads, prints `1 changed, 0 removed` and exits with 0. The first ad is ignored without
   a word, so the later chapters are 30 s early. Should it be a mistake on the command line?
2. **A range with spaces goes into the title.** With `--end 60`, the line `0:10 - 0:15 Ad` is
   imported as a chapter called "0:15 Ad" that lasts until the next line. That's the grammar as
   asked for, but notes are often written so.
3. **A repeated title can carry a link to the wrong chapter.** Take "Ad" at 0:10 with a sponsor's
   link, and "Ad" at 0:50 with none. After the first is cut from the audio, importing
   `0:40-0:50 Ad` removes the second, and puts the first with its link at 0:40.
4. **An interrupted edit may have been saved.** SIGINT or SIGTERM just after the new file takes its
   place ends the program by that signal, with nothing printed (20 tries of 20). Rule 8 only covers
   a lost report. Trying a `shift` again would move the chapters twice, and it has no guard such as
   `add --id`.
5. **Chapters that aren't seen are left behind without a warning.** If they're in a tag at the end
   of the file, or in a second tag after one zero byte, `shift --at 5 --insert 30` prints
   `0 changed, 0 removed`, and `add` starts a second set. For those files and for a WAV with
   chapters, `export` prints nothing and exits with 0.
6. **Notes that were cut short remove chapters.** With `--end 60`, the lines `0:00 Intro` and
   `0:10 A` retitle the second chapter and remove the third. Only the counts show it.
7. **Cutting out an ad that has a link is refused,** until it's removed or retimed. This is the
   first open question in NOTES.md. A chapter with no length is the opposite: it outlives the cut of
   the ad that it marks, and ends up at the same time as the next one.
8. **A picture whose size takes in the next chapter hides it.** If the picture is in a chapter whose
   size is too large by as much, `remove` of that chapter deletes the hidden one too.
9. **Other hard links keep the old chapters** after an edit, and nothing says so at the time.

### What's called proved

Two things in README.md said more than the claims do. Both slips below were made in a scratch copy,
and `stet prove` passed with each. The committed code has neither.

- The rules for edits were said to hold "from the old file's bytes". But `apply`'s claim gets the
  old chapters from `tag_of`, as the code does, and nothing claims that `tag_of` returns the frames
  that `tags.read` found. When it was made to drop a lone CHAP frame, `add` lost that chapter.
- "No input can put an index out of range" leaves out lookups that end in an explicit panic, such
  as `rows.get(at)` in src/listing.stet, which was changed to `at + 1`.
