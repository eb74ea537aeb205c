import ./helpers { outline_in }
import ./samples { chap, title }

fn exported(stored: [u8], is_plain: Bool = false) -> Text {
  format(outline_in(stored).chapters, is_plain)
}

test "an end is printed unless the next line starts there" {
  stored = concat([
    chap(4, "last", 60_000, 60_000),
    chap(4, "overlaps", 1000, 60_000),
    chap(4, "backward", 1000, 999),
    chap(4, "first", 0, 1000),
  ])
  expect exported(stored) == "0:00\n0:01-1:00\n0:01-0:00.999\n1:00-1:00\n"
}

test "plain notes cut off a fraction, and don't round it" {
  stored = chap(4, "a", 3_599_999, 0, title(4, "- A")) + chap(4, "b", 0xffff_ffff, 0)
  expect exported(stored, is_plain: true) == "59:59 - - A\n1193:02:47\n"
}

test "a title is printed on one line, with a dash before its own" {
  (stored, printed) = each(
    (" Two\r\nlines\t", " Two  lines"),
    ("a\u{1b}b\u{7f}c\u{9f}d", " a b c d"),
    ("\u{a0}a\u{2028}\u{a0}", " \u{a0}a \u{a0}"),
    (" \n", ""),
    ("-", " - -"),
    ("\n–5 °C", " - –5 °C"),
    ("— aside", " - — aside"),
    ("a - b", " a - b"),
  )
  expect exported(chap(4, "a", 0, 1000, title(4, stored))) == "0:00-0:01{printed}\n"
}

fn parsed(notes: [u8], last_end: u32? = none) -> List<(Int, Int, Text)> {
  parse(notes, last_end).map(line => (Int(line.start), Int(line.end), line.title))
}

fn refusal_of(notes: [u8], last_end: u32? = none) -> Text {
  _ = parse(notes, last_end) catch e { return e.message() }
  "accepted"
}

test "a line without an end lasts until the next, and the last end can be replaced" {
  notes = "0:00 A\n(0:01-0:00.5) B\n[0:01]\n1:00:00-61:00 C"
  first: List<(Int, Int, Text)> = [(0, 1000, "A"), (1000, 500, "B"), (1000, 3_600_000, "")]
  expect parsed(notes) == first + [(3_600_000, 3_660_000, "C")]
  expect parsed(notes, last_end: 7) == first + [(3_600_000, 7, "C")]
}

test "what's around the lines is ignored, but blank ones are counted" {
  expect parse("\u{feff}\r\n \t\r0:01 \t A  b\r \r\n \t\r\n\n0:02\r\n\n", 3000) == [
    Line { number: 2, start: 1000, end: 2000, title: "A  b" },
    Line { number: 5, start: 2000, end: 3000, title: "" },
  ]
}

test "one dash is dropped, if it stands alone before the title" {
  dash = each("-", "–", "—")
  (written, read) = each(
    ("_ A", "A"),
    ("_\t A _ B", "A _ B"),
    ("_ _ A", "_ A"),
    ("_ _", "_"),
    ("_", ""),
    ("_A", "_A"),
    ("__ A", "__ A"),
    ("_ 10 things", "10 things"),
  )
  expect parsed("0:00 {written.replace("_", dash)}", 1) == [(0, 1, read.replace("_", dash))]
}

test "a range may have spaces around its dash" {
  expect parsed("0:10 - 0:15 Ad\n0:20-0:25 Talk")
    == [(10_000, 15_000, "Ad"), (20_000, 25_000, "Talk")]
}

test "a malformed line is refused" {
  line = each(
    "10 things",
    "Intro 0:00",
    "0:00Intro",
    "0:00: Intro",
    "(0:00)Intro",
    "0:00- Intro",
    "-0:00",
    "0:00-10",
    "10-0:20",
    "0:00-0:01-0:02",
    "0:00–Intro",
    "(0:00 - 0:01",
    "(0:00 - 0:01]",
    "(0:00 - 0:01 )",
    "(0:00 - 0:01)Intro",
    "(0:00 - Intro)",
    "0:60",
    "0:00.1234",
    "1193:02:47.296",
    "(0:00]",
    "[0:00",
    "0:00)",
    "([0:00])",
    "( 0:00 )",
    "(0:00)-(0:01)",
    "()",
    "\u{feff}0:00",
    "0:00\rIntro",
    "0:00\u{a0}Intro",
    "\u{c}",
  )
  expect refusal_of("0:00\n\n{line}\n", 1).starts_with("line 3 of the notes has to begin with")
}

test "the first bad line is the one that's refused, whatever is wrong with it" {
  faults: List<(List<u8>, Text)> = [
    (concat(["0:10 Zo", [0xeb]]), "isn't UTF-8"),
    (concat(["0:10 a\tb"]), "has a control character in its title"),
    (concat(["0:10 - \u{85}"]), "has a control character in its title"),
    (concat(["0:09.999"]), "starts before the previous one"),
  ]
  (first, problem) = each(faults)
  expect refusal_of(concat(["0:10\n", first, "\n", each(faults).0, "\nprose"]))
    == "line 2 of the notes {problem}"
}

test "notes need a chapter, and an end for the last" {
  expect refusal_of(each("", "\u{feff}", " \r\n\t\n"), 1) == "the notes have no chapters"
  expect refusal_of("0:00-0:01\n0:01 A\n\n")
    == "line 2 of the notes is the last and has no end, so give it one or use --end"
}

type Piece =
  | space
  | tab
  | newline
  | line_separator
  | paragraph_separator
  | hyphen
  | en_dash
  | em_dash
  | time
  | bracket
  | mark
  | other(Char)

fn Piece.text(self) -> Text {
  match self {
    :space => " "
    :tab => "\t"
    :newline => "\r\n"
    :line_separator => "\u{2028}"
    :paragraph_separator => "\u{2029}"
    :hyphen => "-"
    :en_dash => "–"
    :em_dash => "—"
    :time => "0:01"
    :bracket => ")"
    :mark => "\u{feff}"
    :other(char) => "{char}"
  }
}

test "whatever is printed reads back with the same times and titles" (
  drawn: List<(u32, u32, List<Piece>)>,
) {
  // With few different times, lines often meet or tie.
  spread = each(3, 1 << 32)
  stored = drawn.flat_map(((start, end, pieces)) => {
    text = pieces.map(piece => piece.text()).join("")
    chap(4, "c", Int(start) % spread, Int(end) % spread, title(4, text))
  }) + chap(4, "c", 1, 1)

  expected = outline_in(stored).chapters.sorted_by(chapter => chapter.start).map(chapter => {
    (Int(chapter.start), Int(chapter.end), exported_title(chapter))
  })

  expect parsed(exported(stored)) == expected
}

// ## Line ends

// Every character after which Unicode says that a line has to break.
const line_breaks: List<Text> = ["\n", "\u{b}", "\u{c}", "\r", "\u{85}", "\u{2028}", "\u{2029}"]

test "no line break is ever taken into a title, or printed in one" {
  line_break = each(line_breaks)
  notes = "0:00 A{line_break}0:01 B"
  if refusal_of(notes, 2000) == "accepted" {
    expect parsed(notes, 2000) == [(0, 1000, "A"), (1000, 2000, "B")]
  }

  stored = chap(4, "a", 0, 1000, title(4, "{line_break}A{line_break}B{line_break}"))
  expect exported(stored) == "0:00-0:01 A B\n" and exported(stored, is_plain: true) == "0:00 A B\n"
}

table LineEnd | text: Str {
  feed        | "\n"
  line        | "\u{2028}"
  paragraph   | "\u{2029}"
}

type Row = blank | chapter | prose | cut_character

fn Row.bytes(self) -> List<u8> {
  match self {
    :blank => []
    :chapter => concat(["0:01 A‧\r"])  // U+2027 is one byte away from a line separator.
    :prose => concat(["Hello"])
    :cut_character => concat(["0:01 A", [0xe2, 0x80]])
  }
}

test "notes give the same lines, or the same refusal, however their lines end" (
  rows: List<(Row, LineEnd)>,
) {
  mixed = rows.flat_map(((row, end)) => concat([row.bytes(), end.text]))
  with_feeds = rows.flat_map(((row, _)) => concat([row.bytes(), "\n"]))
  expect refusal_of(mixed, 1) == refusal_of(with_feeds, 1)
  if refusal_of(mixed, 1) == "accepted" { expect parse(mixed, 1) == parse(with_feeds, 1) }
}

// ## Ranges

table Dash | text: Str {
  hyphen   | "-"
  en       | "–"
  em       | "—"
}

table Brackets | open: Str | close: Str {
  bare         | ""        | ""
  round        | "("       | ")"
  square       | "["       | "]"
}

// Spaces, with a tab for each true.
fn gap_of(tabs: [Bool]) -> Text {
  tabs.map(is_tab => if is_tab { "\t" } else { " " }).join("")
}

// Each line is built to have its answer, so this trusts no reader of notes.
test "a range gives its start and its end however it's written, and the rest is the title" (
  times: (Timestamp, Timestamp),
  gaps: (List<Bool>, List<Bool>),
  dash: Dash,
  brackets: Brackets,
) {
  (start, end) = (times.0.short_text(), each(times.1.short_text(), times.1.text()))
  range = "{brackets.open}{start}{gap_of(gaps.0)}{dash.text}{gap_of(gaps.1)}{end}{brackets.close}"
  (rest, read) = each(
    ("", ""),
    ("\tAd", "Ad"),
    (" 3:16 verse", "3:16 verse"),
    (" {dash.text} 3:16", "3:16"),
    (" {dash.text}3:16", "{dash.text}3:16"),
  )
  expect parsed(range + rest) == [(Int(times.0.ms), Int(times.1.ms), read)]
}

test "the word after a dash is only an end if all of it is a time" (
  gap_after: List<Bool>,
  dash: Dash,
) {
  word = each(
    "10",
    "1.5",
    "0:60",
    "0:15am",
    "0:15,",
    "0:15.",
    "0:15)",
    "(0:15)",
    "0:15.1234",
    "0:15-0:20",
    "1193:02:47.296",
    "{dash.text}0:15",
    "{dash.text} 0:15",
  )
  expect parsed("0:10 {dash.text} {gap_of(gap_after)}{word} A", 1) == [(10_000, 1, "{word} A")]
  expect parsed("0:10 {dash.text}{word} A", 1) == [(10_000, 1, "{dash.text}{word} A")]
}

test "a time with no dash before it, or after a closing bracket, is in the title" (dash: Dash) {
  before = each("0:10", "(0:10)", "(0:10) {dash.text}", "[0:10] {dash.text}")
  expect parsed("{before} 3:16 verse", 1) == [(10_000, 1, "3:16 verse")]
}
