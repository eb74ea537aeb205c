import ./frames
import ./outlines
import ./samples { chap, title }

fn exported(stored: [u8], is_plain: Bool = false) -> Text {
  format(outlines.read(:v2_4, frames.read(:v2_4, stored, "the tag").frames).chapters, is_plain)
}

test "an end is printed unless the next line starts there" {
  stored = concat([
    chap(4, "last", 60_000, 60_000),
    chap(4, "overlaps", 1000, 60_000),
    chap(4, "backward", 1000, 999),
    chap(4, "first", 0, 1000),
  ])
  expect exported(stored) == "0:00\n0:01-1:00\n0:01-0:00.999\n1:00-1:00\n"
}

test "plain notes cut off a fraction, and don't round it" {
  stored = chap(4, "a", 3_599_999, 0, title(4, "- A")) + chap(4, "b", 0xffff_ffff, 0)
  expect exported(stored, is_plain: true) == "59:59 - - A\n1193:02:47\n"
}

test "a title is printed on one line, with a dash before its own" {
  (stored, printed) = each(
    (" Two\r\nlines\t", " Two  lines"),
    ("a\u{1b}b\u{7f}c\u{9f}d", " a b c d"),
    ("\u{a0}a\u{2028}\u{a0}", " \u{a0}a\u{2028}\u{a0}"),
    (" \n", ""),
    ("-", " - -"),
    ("\n–5 °C", " - –5 °C"),
    ("— aside", " - — aside"),
    ("a - b", " a - b"),
  )
  expect exported(chap(4, "a", 0, 1000, title(4, stored))) == "0:00-0:01{printed}\n"
}
