// The command line, and all of the program's input and output.
import cli
import io
import system
import ./links
import ./listing
import ./outlines
import ./refusal { Refusal }
import ./tags

// Lists and edits the podcast chapters in a file's ID3v2.3 or ID3v2.4 tag.
type Command =
  | list(file: cli.File)  // show the chapters and the tables of contents

Command is cli.Cli

// Reads no further than it has to, since the audio may be hundreds of megabytes.
fn read_tag(path: Path) -> tags.Tag? {
  var input = io.reader(path)
  _ = input.fill(tags.header_size)
  header = try tags.read_header(input.buffered())
  _ = input.fill(header.tag_size())
  tags.read(input.buffered())
}

fn list(path: Path) {
  // Listing never changes a file.
  claim never uses files except [files.read]

  tag = read_tag(path) else return Console.print("no ID3v2 tag at the start, so no chapters")
  outline = outlines.read(tag.header.version, tag.frames)
  io.with_stdout(print => print(listing.format(outline)))

  // Broken links are reported after the list, which helps to make sense of them.
  _ = links.trace(outline)
}

fn run(command: Command) {
  match command {
    :list(file) => list(file.path())
  }
}

fn main() -> u8 {
  command = cli.read<Command>("chapters") catch e { return cli.report(e) }
  run(command) catch e {
    return match e {
      Refusal(refusal) => io.report(1, "chapters: {system.unquoted_line(refusal.message())}")
      io.Error(failure) => io.report(3, "chapters: {failure}")
    }
  }

  0
}
