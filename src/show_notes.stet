// Chapters as show notes, which have a line such as "1:30 Interview" for each.
import ./elements { Chapter }
import ./refusal { Refusal }
import ./timestamps { Timestamp }

const dashes: List<Text> = ["-", "–", "—"]
const separators = ['\u{2028}', '\u{2029}']  // In notes, these end a line as a line feed does.
const gap = ascii_set(" \t")
const margin = ascii_set(" \t\r")
const in_time = ascii_set("0123456789:.")

// The chapter that a line asks for. `number` counts blank lines too.
pub data Line { number: Size, start: u32, end: u32, title: Text }

// A line as it was written, which may leave out its end.
data WrittenLine { number: Size, start: u32, end: u32?, title: Text }

fn is_control(char: Char) -> Bool { Int(char) is 0..=0x1f | 0x7f..=0x9f }

pub fn has_control(text: Str) -> Bool { text.char_list().any(is_control) }

// The chapter's title as notes give it, with spaces for its control characters and separators, and
// none around it.
pub fn exported_title(chapter: Chapter) -> Text {
  var spaced = ""
  for char in chapter.subframes.title.chars {
    spaced.push_char(if is_control(char) or separators.has(char) { ' ' } else { char })
  }

  spaced.trim_chars(" ")
}

// What `export` prints. Plain notes have no ends, and no fractions of a second.
pub fn format(chapters: [Chapter], is_plain: Bool) -> Text {
  listed = elements.list_order(chapters)
  var notes = ""
  for at, position in listed {
    chapter = chapters[position]
    next_start = listed.get(at + 1).map(next => chapters[next].start)
    start = if is_plain { chapter.start - chapter.start % 1000 } else { chapter.start }
    notes.add(Timestamp { ms: start }.short_text())
    if not is_plain and next_start != chapter.end {
      notes.add("-{Timestamp { ms: chapter.end }.short_text()}")
    }

    // Reading drops one dash before a title, which mustn't be the title's own.
    title = exported_title(chapter)
    if dashes.any(dash => title.starts_with(dash)) { notes.add(" -") }
    notes.add(if title.is_empty() { "\n" } else { " {title}\n" })
  }

  notes
}

// Reads the notes for `import`. `last_end` takes the place of the last line's own end.
pub fn parse(notes: [u8], last_end: u32?) -> List<Line> {
  // Empty notes, as from a command that failed, never come to mean "remove every chapter".
  claim if succeeds { not result.is_empty() }

  var with_feeds = copy (notes.strip_prefix("\u{feff}") else notes)
  for separator in separators { with_feeds = with_feeds.replace("{separator}", "\n") }

  var written = List<WrittenLine>()
  for at, raw in with_feeds.split('\n').list() {
    trimmed = raw.trim_chars(margin)
    if trimmed.is_empty() { continue }

    line = parse_line(at + 1, trimmed)
    if written.last() is some(previous) and line.start < previous.start {
      fail bad_line(line.number, "starts before the previous one")
    }

    written.push(line)
  }

  if written.is_empty() { fail Refusal.bad_notes("the notes have no chapters") }

  var lines = List<Line>()
  for at, line in written {
    given = if written.get(at + 1) is some(next) {
      line.end else next.start
    } else {
      last_end else line.end
    }

    end = given
      else fail bad_line(line.number, "is the last and has no end, so give it one or use --end")
    lines.push(Line { number: line.number, start: line.start, end, title: line.title })
  }

  lines
}

pub fn bad_line(number: Size, problem: Str) -> Refusal {
  :bad_notes("line {number} of the notes {problem}")
}

fn parse_line(number: Size, bytes: [u8]) -> WrittenLine {
  text = bytes.utf8() else fail bad_line(number, "isn't UTF-8")
  (start, end, rest) = cut_times(text) else fail bad_line(
    number,
    "has to begin with a time such as 1:30 or 1:30-2:00, and then a space before any title",
  )

  (first_word, after) = cut_word(rest)
  title = if dashes.any(dash => dash == first_word) { after } else { rest }
  if has_control(title) {
    fail bad_line(number, "has a control character in its title")
  }

  WrittenLine { number, start, end, title }
}

// Returns what comes before the first run of spaces and tabs, and what comes after it.
fn cut_word(text: Str) -> (Str, Str) {
  end = text.bytes.find_in(gap) else text.size
  (text[..end], text[end..].trim_chars(gap))
}

// Reads the START or START-END that begins a line, perhaps in brackets, and returns the rest too.
fn cut_times(line: Str) -> (u32, u32?, Str)? {
  (inside, closing) = if line.strip_prefix("(") is some(rest) {
    (rest, ")")
  } else if line.strip_prefix("[") is some(rest) {
    (rest, "]")
  } else {
    (line, "")
  }

  after_start = inside.trim_start_chars(in_time)
  start = try parse_time(inside[..inside.size - after_start.size])
  if cut_end(after_start, closing) is some((end, rest)) { return (start, end, rest) }

  (attached, rest) = cut_word(after_start)
  if attached == closing { (start, none, rest) } else { none }
}

// Reads a dash and then a word that's just a time and `closing`, and returns the rest too.
fn cut_end(text: Str, closing: Str) -> (u32, Str)? {
  trimmed = text.trim_chars(gap)
  dash = try dashes.first_where(dash => trimmed.starts_with(dash))
  (word, rest) = cut_word(trimmed.trim_prefix(dash).trim_chars(gap))
  (try parse_time(try word.strip_suffix(closing)), rest)
}

// Without the colon, a line of prose such as "10 things we learned" would pass for a chapter.
fn parse_time(text: Str) -> u32? {
  if text.has(':') { Timestamp.read(text)?.ms } else { none }
}
