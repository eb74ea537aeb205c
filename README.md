# chapters

`chapters` is a command for podcast producers. It turns your show notes into the chapters that a
player shows, and lets you list, change and move them afterwards.

Chapters are stored in the ID3v2.3 or ID3v2.4 tag at the start of an audio file. A tag is a row of
records called frames. Some frames are chapters (CHAP), and some are tables of contents (CTOC),
whose entries name chapters or other tables. This program leaves the rest alone, such as pictures
and links, and calls them unrecognized frames.

## Try it

Run these commands from the top of a fresh checkout. The first one builds the program, which takes a
minute or two.

```sh
stet release -o out/chapters
export PATH="$PWD/out:$PATH"
mkdir -p tmp/demo && cd tmp/demo
```

Make an episode and its show notes. The four bytes are just the start of an MP3, which is all that
the program looks at. You can use a copy of a real episode instead.

```sh
printf '\377\373\220\000' > episode.mp3
cat > notes.txt <<'EOF'
0:00 Intro
1:30 Talking to Zeo
42:07.5 Questions
EOF
```

Put the notes into the episode, saying when the last chapter ends, and look at the chapters.

```sh
chapters import episode.mp3 notes.txt --end 50:00
chapters list episode.mp3
```

```text
3 added, 0 changed, 0 removed
ID3v2.3 tag with 3 chapters

CHAPTER  START         END           TITLE
ch1      00:00:00.000  00:01:30.000  Intro
ch2      00:01:30.000  00:42:07.500  Talking to Zeo
ch3      00:42:07.500  00:50:00.000  Questions

TABLE  KIND                TITLE  ENTRIES
toc1   top-level, ordered         ch1 ch2 ch3
```

The guest's name is misspelled. Mend that chapter by its ID, and print the chapters as notes again.

```sh
chapters set episode.mp3 ch2 --title 'Talking to Zoë'
chapters export episode.mp3
```

```text
updated ch2
0:00 Intro
1:30 Talking to Zoë
42:07.500-50:00 Questions
```

## The main promises

A promise is *proved* if the compiler has shown that it holds for every input. It's *only tested* if
it has been tried on examples and on generated files.

- **An edit never changes your audio.** This is proved.
- **Pictures, links and other unrecognized frames survive byte for byte,** unless they're in a
  chapter that you `remove`. This is proved.
- **An edit makes the change that you asked for, and other chapters keep their times and titles.**
  This is proved, but reading your notes and choosing which chapter each line takes over are only
  tested.
- **A tag that's damaged or can't be rewritten safely is refused, and the file is left alone.** This
  is only tested, for most kinds of damage. Damage that leaves a tag well formed isn't noticed.
- **A crash, a full disk or a second edit at the same time never leaves half a file.** This is only
  tested.

The proofs have two gaps. They're about the bytes that an edit works out, so the way from the
command line to the edit, and from its bytes to the disk, is only tested. And while reading the old
tag is proved, and so is the edit, it's only tested that the edit is handed all of the chapters and
tables that were read. The last three sections have the full lists.

## Before you edit a real episode

- Don't edit a file that a download or an encoder still has open. Audio that it writes after the
  edit is lost.
- An edit puts a new file in the old one's place, so other hard links keep the old contents.
- An edit takes about three times the file's size in memory, and more if most of the file is tag.
  `list` and `export` read only the tags at the start, and not the audio.
- An edit that's interrupted, as by Ctrl-C, may have been saved all the same, so look before you
  repeat it. A script that tries `add` again should give `--id`, so that a second copy is refused.

## Editing one chapter

These commands, and those in the next two sections, go on from the example above.

```sh
chapters add episode.mp3 --start 20:00 --end 20:30 --title Ad --id ad
chapters set episode.mp3 ad --end 20:45
chapters remove episode.mp3 ad
```

A time is written as `[[HOURS:]MINUTES:]SECONDS[.mmm]`. `add` lists the chapter in the top-level
table, which it creates if there's no table, or in the one that `--table ID` names. `set` can
retitle a table too, and `--title ''` takes a title away. `chapters add --help` shows all of that
command's options, and so on for the others.

## Show notes

```sh
chapters export episode.mp3 > notes.txt
chapters import episode.mp3 notes.txt
chapters export episode.mp3 --plain
```

`import` makes the chapters match the notes in one edit, and prints a line such as
`1 added, 2 changed, 0 removed`. Give `-` to read them from standard input. They look like this:

```text
00:00 Intro
(1:30.5) – Talking to Zoë
[20:00-20:30] Ad
41:00 - 45:30 Questions
62:03 - 10 things we learned
```

A range's dash may be -, – or —, with any spaces or tabs on either side. If a title begins with a
time, leave out the dash before it: `0:10 3:16 verse` has the title "3:16 verse", but
`0:10 - 3:16 verse` is a chapter called "verse" that ends at 3:16.

A line without an end lasts until the next one starts. `--end` gives the last line's end, in place
of its own. A line takes over a chapter that has its title or its start, which keeps its ID, tables,
picture and link. Other lines become chapters, listed as by `add`, with `--table ID` if you give it.
Other chapters are removed.

A chapter that holds a picture, a link or another unrecognized frame needs a line, and the two must
pass one of these tests. Otherwise the import is refused, so `set` or `remove` it first.

- They have the same start and title.
- They have the same start and end.
- They have the same title, which isn't empty, and which as many lines as chapters have.

A coincidence can still mislead an import. If you cut an ad, and the next chapter is just as long,
its line has the ad's start and end, and may get the ad's link. So `remove` what you've cut first.

`export` prints the chapters as notes that can be edited and imported again. `--plain`, for
publishing, leaves out ends and cuts off fractions of a second. NOTES.md has the exact rules.

## Shifting chapters

```sh
chapters shift episode.mp3 --at 20:00 --insert 30
chapters shift episode.mp3 --at 5:00 --cut 1:12.5
```

After you put a stretch into the audio or cut one out, `shift` makes the chapters follow in one
edit, and prints a line such as `2 changed, 1 removed`. It doesn't touch the audio. Give `--at` and
exactly one of the other two, each written as a time.

With `--insert`, chapters that start at that time or later move, one that spans it grows, and one
that ends just there stays as it is. A chapter with no length moves whole. With `--cut`, times after
the stretch get earlier, and times within it go to its start. A chapter that loses all of its length
is dropped, along with its entries in the tables.

A shift is refused if it would drop a chapter that holds a picture, a link or another unrecognized
frame, so change that chapter's times or `remove` it first. It's also refused if a time would pass
1193:02:47.295, or if a chapter that it moves would still end before it starts.

## Exit codes

- The code is 0 on success. An edit that was saved exits with 0 even if its report can't be printed.
- It's 1 if the tag, the notes or the edit is refused, and a message says why.
- It's 2 for a mistake on the command line, such as giving any option but `--help` twice.
- It's 3 if a file can't be read or written. If the disk fails just as the new file takes its place,
  the edit may show all the same.
- `list` and `export` fail if they can't print, with 3 or 101, or with 141 for a closed pipe.
- Running out of memory exits with 102. The episode is unharmed, but a hidden file may stay beside
  it until its next edit.

## What's left out

The program doesn't cover all of ID3v2. This table says what happens when it meets the rest.

| | `list` and `export` | Edits |
|-|-|-|
| ID3v2.2, or header flags that the version doesn't define | refused | refused |
| A compressed or encrypted chapter or table, or the first title in one | refused | refused |
| An unsynchronised tag | works | refused |
| An extended header with a CRC or restrictions | works, without checking the CRC | refused |
| A chapter, table or title that's grouped, unsynchronised or has a data length | works | refused if that frame would change, though it can be removed |
| An audio seek index (ASPI) | works | refused if the audio would move |
| A following tag that has a chapter or a table, or is too damaged to tell | refused | refused |
| Any other following tag | not shown | kept as if it were audio, even if it has a seek index |
| A tag further on, at the end of the file, or inside a WAV or an M4A | not seen | kept as if it were audio, so its byte offsets aren't moved |

Some taggers put a new tag in front of the old one, and a player might read either. A following tag
is an ID3v2.3 or 2.4 tag that starts exactly where the one before it ends, and all of them are
checked. The search stops at anything else, even one zero or an ID3v2.2 tag, so chapters in a tag
beyond that stay unseen.

Other frames are kept however they're stored, even if they're compressed. A chapter's picture or
link is kept but not shown. There are no commands for building nested tables, and a table holds at
most 255 entries, which is the format's limit.

## What's proved

These hold for the new file's bytes after every edit that succeeds. The claims are on `apply` in
src/episodes.stet, and they share the two gaps that are named under "The main promises".

- The bytes after the tag are the same, and the new header says just where they start.
- No following tag has a chapter or a table, and each one's frames can be read. For one that's
  unsynchronised, this is only tested.
- The new tag has the same version, and its frames, chapters and tables can all be read again.
- Its unrecognized top-level frames are the same ones, byte for byte and in order.
- So are the pictures, links and other unrecognized frames in each chapter and table, except in a
  chapter that you named to `remove`. An import or a shift loses none.
- A chapter that you add or set has the times that you gave, and a title that you gave is its only
  one. It keeps what you didn't ask about, except the byte offset of a time that changed. No edit
  makes one end before it starts. A chapter that you remove is gone.
- An import leaves one chapter for each line that was read, with that line's times and title, and no
  others. Each is new, or is an old one changed as by `set`. An old title stays as it's stored if it
  matches the line's. An old one with an unrecognized frame only goes to a line that passes one of
  the three tests in "Show notes". Which titles match is only tested.
- A shift gives each chapter the times that "Shifting chapters" describes, as by `set`. It drops
  just those that had some length and lay wholly in the cut, and adds none.
- No other chapter is lost, added or changed, except that byte offsets into the audio move with it
  when the tag changes size.
- A table keeps its flags, its title unless you set that, and its entries for whatever is still in
  the tag. Only `remove`, `import` and a cut drop a table, and only if nothing that it listed is
  left. A new chapter is listed in a table, which is yours if you named one.

These are proved too:

- After a shift, each chapter covers the same part of the show as before, apart from what was put in
  or cut. A chapter is only dropped if all of it was cut.
- If an insert and then a cut of the same stretch both succeed, every chapter has its old times
  back, though not the byte offset of a time that moved. That the cut succeeds is only tested.
- Frame sizes, nested ones included, are read and written as ordinary integers in 2.3 and with seven
  bits per byte in 2.4, and the tag's size with seven bits in both. Reading a tag or a row of nested
  frames skips nothing but zeros and the extended header. For a tag that's unsynchronised, these
  are only tested.
- A tag is refused if a whole frame or its own footer comes right after where it says that it ends,
  unless that frame's ID is the marker of another format, such as RIFF. That `list` reads far enough
  to see it is only tested.
- `list` and `export` write no file. An edit writes only through the library's atomic update.
- Once an edit is saved, the program chooses 0 as its exit code. That it really exits with 0 when
  its report can't be printed is only tested.
- In this program's own code, no input can overflow a size or a time, or read past the end of the
  data. That it never crashes on one of its own internal checks is only tested.

## What's checked on every call

The program tests these itself as it runs, and saves nothing if one fails.

- An edit leaves no ID used twice, no entry that names nothing, and no loop among the tables.
- A new title decodes to the text that you gave, and can't be taken for one with a frame inside it.

## What's only tested

Tests check each of these, but no proof does.

- A sensible edit is accepted, and a refusal gives the right reason.
- An edit is refused for a CRC, restrictions, a seek index or a file that isn't MP3 or AAC. The
  header's flags and the extended header are kept.
- `list` and `export` refuse the same following tags as an edit does, and harmless ones are allowed.
- An option that's given twice is a mistake.
- Importing what `export` printed leaves the file byte for byte as it was.
- Show notes are read correctly, each line takes over the right chapter, the right IDs are
  chosen, and `import` and `shift` print the right counts.
- A shift of no length, or of no chapters, leaves the file byte for byte as it was.
- Other damage is noticed, such as an extended header or a title whose size takes in a frame. No
  checksum is checked, so damage that leaves a tag well formed isn't noticed, such as a changed
  time, or a picture whose size takes in exactly the frames after it.
- The command line reaches the edit, and the edit's bytes reach the disk. A refused edit leaves the
  file alone, and the file survives a crash, a failing disk or two edits at once.
- An edit exits with 0, and `list` and `export` fail, when output goes to a full disk, a closed pipe
  or another place that won't take it.
- Titles in each encoding, times and IDs are read and shown correctly, and `list` and `export` print
  what they should.
- Time and output grow in step with the tag's size, and with the number of tags.
- Chapters and entries are in the right order, the right table is the default, no table or entry is
  added needlessly, and an emptied table goes. Loops are found, and a frame that's changed gets the
  right flags.

Edits are compared byte for byte with a plain model, on drawn files that mix the format's features,
and on every one-byte change of four sample tags. The model and the samples were written from the
standard, and haven't been compared with another program's files.
