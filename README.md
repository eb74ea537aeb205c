# chapters

Lists and edits the podcast chapters (CHAP) and tables of contents (CTOC) in the ID3v2.3 or ID3v2.4
tag at the start of an audio file. The audio and every frame that it doesn't know are kept byte for
byte. If a tag is damaged or can't be rewritten safely, it says why and leaves the file alone.

Build it with `stet release -o out/chapters`, and put out/ on your PATH.

    chapters add episode.mp3 --start 0 --end 1:30 --title Intro
    chapters add episode.mp3 --start 1:30 --end 42:07.5 --title Interview
    chapters add episode.mp3 --start 20:00 --end 20:30 --id ad
    chapters set episode.mp3 ch2 --title 'Talking to Zoë' --end 43:00
    chapters remove episode.mp3 ad
    chapters list episode.mp3

The last of those prints:

    ID3v2.3 tag with 2 chapters

    CHAPTER  START         END           TITLE
    ch1      00:00:00.000  00:01:30.000  Intro
    ch2      00:01:30.000  00:43:00.000  Talking to Zoë

    TABLE  KIND                TITLE  ENTRIES
    toc1   top-level, ordered         ch1 ch2

A time is `[[HOURS:]MINUTES:]SECONDS[.mmm]`. `add` lists the chapter in the top-level table, which
it creates if there's no table, or in the one that `--table ID` names. `set` can retitle a table
too, and `--title ''` takes a title away. The exit code is 1 if the tag or the edit is refused, 2
for a mistake on the command line, and 3 if a file can't be read or written.

An edit puts a new file in the old one's place, so other hard links keep the old contents. It takes
about three times the file's size in memory, and more if most of the file is tag. `list` reads only
the tag.

## What's left out

| | `list` | Edits |
|-|-|-|
| ID3v2.2, or header flags that the version doesn't define | refused | refused |
| A compressed or encrypted chapter, table or title in one | refused | refused |
| An unsynchronised tag | works | refused |
| An extended header with a CRC or restrictions | works, without checking the CRC | refused |
| A chapter, table or title that's grouped, unsynchronised or has a data length | works | refused if that frame would change |
| An audio seek index (ASPI) | works | refused if the audio would move |
| A second tag, one at the end of the file, or one inside a WAV or an M4A | not seen | kept as if it were audio |

Other frames are kept however they're stored, even if they're compressed. A chapter's picture or
link is kept but not shown. There are no commands for building nested tables, and a table holds at
most 255 entries, which is the format's limit.

## What's proved

- The bytes after the tag are the same after an edit, and the new header says just where they start.
- After an edit, the tag has the same version, and its unrecognized top-level frames come first,
  unchanged and in order.
- Reading a tag that isn't unsynchronised, or a row of nested frames, skips nothing but zeros.
  Finding where an extended header ends is only tested.
- Frame sizes are read and written as ordinary integers in 2.3 and with seven bits per byte in 2.4,
  and the tag's size with seven bits in both. That nested frames are given their tag's version is
  only tested.
- Adding, changing or removing a chapter leaves the other chapters as they were, and setting a title
  leaves the frames beside it. What follows is only tested: moving their byte offsets with the
  audio, and encoding them into CHAP and CTOC frames.
- `list` writes no file. An edit writes only through the library's atomic update.
- In this program's own code, no input can put an index out of range or overflow a size or a time.

That an edit leaves no broken link among the tables is checked on every call.

The rest is only tested: that good tags are accepted and damaged ones explained and left alone, the
text encodings, times, the upkeep of tables and byte offsets, and surviving a crash, a failing disk
or two edits at once. The tests build their tags from the standard, and haven't been compared with
another program's files.
