import ./helpers { outline_in }
import ./samples { chap, ctoc, title }

fn listed(stored: [u8]) -> Text { format(outline_in(stored)) }

test "a very long ID is shown whole, and doesn't widen the other rows" {
  long = "x".repeat(5000)
  expect listed(chap(4, "a", 0, 1) + chap(4, long, 1, 2) + chap(4, "b", 2, 3)) == """
    ID3v2.4 tag with 3 chapters

    CHAPTER  START         END           TITLE
    a        00:00:00.000  00:00:00.001
    {long}  00:00:00.001  00:00:00.002
    b        00:00:00.002  00:00:00.003

    """
}

type Length = Int where 0 <= it <= 3000

test "a list shows every field, and grows only as its tag does" (
  lengths: [Length; 4],
  short_rows: u8,
) {
  (chapter_id, chapter_title) = ("w".repeat(lengths[0]), "x".repeat(lengths[1]))
  (table_id, table_title) = ("y".repeat(lengths[2]), "z".repeat(lengths[3]))
  var stored = chap(4, chapter_id, 0, 1, title(4, chapter_title))
    + ctoc(4, table_id, chapter_id, title(4, table_title))
  for row in 0..short_rows { stored += chap(4, "c{row}", 0, 1) + ctoc(4, "t{row}", "") }

  shown = listed(stored)
  expect [chapter_id, chapter_title, table_id, table_title].all(field => shown.contains(field))
  expect shown.lines().size == 7 + 2 * Int(short_rows)
  expect shown.size <= 10 * stored.size
}
