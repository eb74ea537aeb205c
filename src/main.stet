// The command line, and all of the program's input and output.
must only panic explicitly

import cli
import io
import system
import ./edits { Edit }
import ./episodes
import ./hierarchy
import ./ids { Id }
import ./leading_tags
import ./listing
import ./outlines
import ./refusal { Refusal }
import ./show_notes
import ./tags
import ./timestamps { Timestamp }

// `io.update` is the only way that a file is written, and it saves nothing if its closure fails.
claim never uses files except [files.read, io.update]

// If output that's printed any other way is lost, the exit code isn't the one that main returns.
claim never uses Stdout except [io.write_stdout, list, export, cli.read, cli.report]

// Lists and edits the podcast chapters in a file's ID3v2.3 or ID3v2.4 tag.
type Command =
  | list(file: cli.File)                     // show the chapters and the tables of contents
  | add(file: cli.File, AddOptions)          // add a chapter
  | set(file: cli.File, id: Id, SetOptions)  // change a chapter's times, or any title
  | remove(file: cli.File, id: Id)           // remove a chapter, with all that's nested in it
  // make the chapters match show notes, from a file or - for standard input
  | import(file: cli.File, notes: cli.FileOrDash, ImportOptions)
  | export(file: cli.File, ExportOptions)  // print the chapters as show notes
  | shift(file: cli.File, ShiftOptions)    // move the chapters after a stretch was put in or cut

data AddOptions {
  start: Timestamp,   // when it starts, such as 90, 1:30 or 1:02:03.450
  end: Timestamp,     // when it ends
  title: Title = "",  // its title
  id: Id?,            // its ID, in place of one such as ch3
  toc: Id?,           // the table of contents to list it in, in place of the top-level one
}

data SetOptions {
  start: Timestamp?,  // when it starts, such as 90, 1:30 or 1:02:03.450
  end: Timestamp?,    // when it ends
  title: Title?,      // its title, or '' for none
}
  where start is not none or end is not none or title is not none,
    "set needs --start, --end or --title"

data ImportOptions {
  end: Timestamp?,  // when the last line ends, in place of its own end
  toc: Id?,         // the table of contents to list new chapters in, in place of the top-level one
}

data ExportOptions {
  plain: Bool,  // leave out ends and fractions of a second, for publishing
}

data ShiftOptions {
  at: Timestamp,       // where the stretch starts, such as 90, 1:30 or 1:02:03.450
  insert: Timestamp?,  // how much was put in there
  cut: Timestamp?,     // how much was cut from there on
} where (insert is none) != (cut is none), "shift needs exactly one of --insert and --cut"

type Title = Text where is_title(it), "has to be one line of UTF-8 with no control characters"

Command is cli.Cli

AddOptions is cli.Cli {
  start as "--start TIME", end as "--end TIME", id as "--id ID", toc as "--table ID"
}

SetOptions is cli.Cli { start as "--start TIME", end as "--end TIME" }

ImportOptions is cli.Cli { end as "--end TIME", toc as "--table ID" }

ExportOptions is cli.Cli

ShiftOptions is cli.Cli {
  at as "--at TIME", insert as "--insert LENGTH", cut as "--cut LENGTH"
}

// An argument's invalid bytes arrive as escapes, which mustn't end up in the tag.
fn is_title(text: Str) -> Bool {
  system.raw_name_bytes(text) == text.bytes and not show_notes.has_control(text)
}

// Reads no further than it has to, since the audio may be hundreds of megabytes.
fn read_tag(path: Path) -> tags.Tag? {
  var input = io.reader(path), last_tag_at: Size = 0
  loop {
    needed = leading_tags.bytes_needed(input.buffered(), edit last_tag_at)
    if input.buffered().size >= needed or input.fill(needed) < needed { break }
  }

  leading_tags.read_first(input.buffered())
}

fn list(path: Path) {
  // Listing never changes a file.
  claim never uses files except [files.read]

  tag = read_tag(path) else return Console.print("no ID3v2 tag at the start, so no chapters")
  outline = outlines.read(tag.header.version, tag.frames)
  io.with_stdout(print => print(listing.format(outline)))

  // This damage is reported after the list, which helps to make sense of it.
  hierarchy.check_for_damage(outline)
}

fn export(path: Path, is_plain: Bool) {
  // Exporting never changes a file.
  claim never uses files except [files.read]

  // Nothing is printed for a damaged hierarchy, which `list` would show and then refuse.
  claim before io.with_stdout(_) { hierarchy.trace returned _ }

  tag = read_tag(path) else return
  outline = outlines.read(tag.header.version, tag.frames)
  hierarchy.check_for_damage(outline)
  io.with_stdout(print => print(show_notes.format(outline.chapters, is_plain)))
}

// The new file takes the old one's place in one step, and other edits of it wait their turn.
fn edit_file(path: Path, wanted: Edit) {
  var report = ""
  io.update(path, contents => {
    file = contents else fail io.error(path, :missing)
    edited = episodes.apply(file, wanted)
    report = edited.report
    edited.file
  })

  // The edit is saved, so it has succeeded even if its report is lost.
  io.write_stdout("{report}\n") catch _ {}
}

fn run(command: Command) {
  match command {
    :list(file) => list(file.path())
    :add(file, options) => {
      AddOptions { start, end, title, id, toc } = options
      edit_file(
        file.path(),
        :add(edits.NewChapter { id, start: start.ms, end: end.ms, title, toc }),
      )
    }
    :set(file, id, options) => {
      changes = edits.Changes {
        start: options.start?.ms,
        end: options.end?.ms,
        title: options.title,
      }

      edit_file(file.path(), :set(id, changes))
    }
    :remove(file, id) => edit_file(file.path(), :remove(id))
    :import(file, notes, options) => {
      // The notes are read first, so that other edits never wait for someone to finish typing.
      lines = show_notes.parse(io.reader_or_stdin(notes.path()).read_all(), options.end?.ms)
      edit_file(file.path(), :import(edits.Notes { lines, toc: options.toc }))
    }
    :export(file, options) => export(file.path(), options.plain)
    :shift(file, options) => {
      shift: edits.Shift = match (options.insert, options.cut) {
        (some(length), _) => :insert(options.at.ms, length.ms)
        (_, some(length)) => :cut(options.at.ms, length.ms)
        else => panic("the options hold one of the two")
      }

      edit_file(file.path(), :shift(shift))
    }
  }
}

fn read_command() -> Command {
  command = cli.read<Command>("chapters", reject_repeats: true)

  // `reject_repeats` lets a flag repeat. A List<Bool> would count it, but the help would then say
  // that it can be repeated.
  args = Env.args()
  options = args[..args.find_where(arg => arg == "--") else args.size]
  if options.count(arg => arg == "--plain") > 1 {
    fail cli.invalid("chapters", "--plain was given twice")
  }

  command
}

fn main() -> u8 {
  // An edit that was saved is never reported as a failure, or a script might make it twice.
  claim if io.update returned _ { result == 0 }

  command = read_command() catch e { return cli.report(e) }
  run(command) catch e {
    return match e {
      Refusal(refusal) => io.report(1, "chapters: {system.unquoted_line(refusal.message())}")
      io.Error(failure) => io.report(3, "chapters: {failure}")
    }
  }

  0
}
