# Reviews

## 2027-01-06, at 3d70ebe

**No bug found.**

### What was tried

All of it ran through the built program.

- 26,000 shifts and imports on 6,500 drawn files, checked by a separate reader and a model of
  `shift`. They mixed both versions, footers, nested tables, pictures, byte offsets, odd titles,
  ties, empty and backward chapters, and the largest times. Every export was imported again, and
  every insert that succeeded was cut again.
- Notes that were empty, doubled, cut short, in UTF-16 or piped from `export`.
- A tag cut short at every byte, after another tag, inside a frame, inside a WAV and after the audio.
- 36 shifts at once through three paths to one file, a file replaced during a shift, 60 signals
  during shifts, links, long and odd file names, and closed or full output. No file was left half
  written.
- A full 256 MiB tag with a million chapters. `list`, `import` and `shift` each took 3 to 6 s.

### For the owner to decide

Each of these was seen, and could hurt a user, but is documented or could fairly be wanted. The
likeliest come first. Unless it says otherwise, the file has chapters at 0:00-0:10, 0:10-0:20 and
0:20-1:00.

1. **Only the last of a repeated option counts.** `shift --at 5 --insert 30 --at 40 --insert 10`,
   as for two ads, prints `1 changed, 0 removed` and exits with 0. The first ad is ignored without
   a word, so the later chapters are 30 s early. Should it be a mistake on the command line?
2. **A range with spaces goes into the title.** With `--end 60`, the line `0:10 - 0:15 Ad` is
   imported as a chapter called "0:15 Ad" that lasts until the next line. That's the grammar as
   asked for, but notes are often written so.
3. **A repeated title can carry a link to the wrong chapter.** Take "Ad" at 0:10 with a sponsor's
   link, and "Ad" at 0:50 with none. After the first is cut from the audio, importing
   `0:40-0:50 Ad` removes the second, and puts the first with its link at 0:40.
4. **An interrupted edit may have been saved.** SIGINT or SIGTERM just after the new file takes its
   place ends the program by that signal, with nothing printed (20 tries of 20). Rule 8 only covers
   a lost report. Trying a `shift` again would move the chapters twice, and it has no guard such as
   `add --id`.
5. **Chapters that aren't seen are left behind without a warning.** If they're in a tag at the end
   of the file, or in a second tag after one zero byte, `shift --at 5 --insert 30` prints
   `0 changed, 0 removed`, and `add` starts a second set. For those files and for a WAV with
   chapters, `export` prints nothing and exits with 0.
6. **Notes that were cut short remove chapters.** With `--end 60`, the lines `0:00 Intro` and
   `0:10 A` retitle the second chapter and remove the third. Only the counts show it.
7. **Cutting out an ad that has a link is refused,** until it's removed or retimed. This is the
   first open question in NOTES.md. A chapter with no length is the opposite: it outlives the cut of
   the ad that it marks, and ends up at the same time as the next one.
8. **A picture whose size takes in the next chapter hides it.** If the picture is in a chapter whose
   size is too large by as much, `remove` of that chapter deletes the hidden one too.
9. **Other hard links keep the old chapters** after an edit, and nothing says so at the time.

### What's called proved

Two things in README.md said more than the claims do. Both slips below were made in a scratch copy,
and `stet prove` passed with each. The committed code has neither.

- The rules for edits were said to hold "from the old file's bytes". But `apply`'s claim gets the
  old chapters from `tag_of`, as the code does, and nothing claims that `tag_of` returns the frames
  that `tags.read` found. When it was made to drop a lone CHAP frame, `add` lost that chapter.
- "No input can put an index out of range" leaves out lookups that end in an explicit panic, such
  as `rows.get(at)` in src/listing.stet, which was changed to `at + 1`.

## 2027-01-06, at 69f965f

**No bug found.** This review looked where the one above didn't.

### What was tried

All of it ran through the built program. No player or other tagger was at hand to compare with.

- 18,500 runs of `add`, `set` and `remove` on 4,000 drawn files, checked by a separate reader. They
  mixed extended headers, unsynchronised tags, frames that were grouped, unsynchronised or had a
  data length, and all four encodings. Then 12,000 tags with several bytes changed, added or lost.
- Every character that a title allows, through `set` and `import`, in both versions. `--title`
  refused only the last batch, of private-use characters above U+10D120.
- Five kinds of error, and a kill, at each of a shift's 63 file calls. The file was always the old
  one or the new one, it was the new one after every exit with 0, and the next edit worked.
- A 4.4 GB episode (9 s to edit, with the same audio), too little memory, and a limit on file size.
- Tables nested 300,000 deep, 4,000 tables of 254 entries, a million titles in one chapter, a 20 MB
  title, and 254 MB of pictures. No command took more than 2 s.
- Notes from a named pipe, from partly read input, and from a writer that paused for 130 s. Pipes and
  folders as the episode, titles that look like options, and a file's mode and attributes.

### For the owner to decide

Each of these was seen, and could hurt a user, but is documented or could fairly be wanted. The
likeliest come first.

1. **An import can give a sponsor's link to the chapter after the ad.** Take "Intro" at 0:00,
   "Sponsor" at 0:20 with a link, and "Talk" at 0:30. Cut the ad from the audio, and import
   `0:00 Intro` and `0:20-1:00 Interview`. It isn't refused for the link. "Talk" is removed, and
   "Interview" takes over the ad by its start. Unlike case 3 above, no title is repeated.
2. **Chapters that no table lists are treated like the rest.** Take a table of "Intro" at 0:00 and
   "Talk" at 0:20, and an unlisted, untitled chapter at 0:05 that only shows a link. `export --plain`
   publishes a bare `0:05`. Importing `0:00-0:20 Intro`, `0:05-0:08 Photo` and `0:20-1:00` moves the
   link to 0:20, and leaves the table with nothing from there on.
3. **Editing a file that's still being written loses the rest of its audio.** A writer wrote 1,205
   bytes and paused, as a download might. `shift` exited with 0. The writer then added 1 MB with no
   error, but the episode stayed at 1,205 bytes. README.md only warns of hard links.
4. **Windows punctuation drops out of exported titles.** In a Latin-1 title, "It’s" with the byte
   0x92 is exported as `It s`, and the dash 0x96 becomes a space too.
5. **Notes whose lines end in U+2028 are read as one line.** With `--end`, `0:00 Intro`, `0:10 Ad`
   and `0:20 Talk`, joined by that line separator, become one chapter with it all as its title. The
   file's other two chapters are removed, and only the counts show it.
6. **`add` can leave nested tables out of time order.** If part 1 lists chapters at 0:00 and 0:10, a
   new one at 0:05 goes after part 1 in the top-level table, so the tables read 0:00, 0:10, 0:05.
7. **A shift that exits with 3 may have been made.** README.md says so for a disk that fails as the
   new file takes its place. It also happens if opening the folder fails once, before anything is
   written. The message is just "the system reported an error", and a retry would shift twice.
8. **A 2.4 tag with a 2.3 size isn't always refused.** If its last frame is a PRIV of 256 bytes, sized
   `00 00 01 00`, whose second half is zeros, those pass for padding. `set` exits with 0 and writes
   the chapter over them. The same bytes are a well-formed 2.4 tag, so nothing could tell.
9. **An edit that's killed or runs out of memory leaves a hidden file** beside the episode, such as
   `.e.mp3.9f9eaad1f3956a94.saving~`, until that episode's next edit. Running out of memory exits
   with 102, which README.md doesn't list. The episode is unharmed.
