import ./frames
import ./samples { chap }

fn listed(stored: [u8]) -> Text {
  format(outlines.read(:v2_4, frames.read(:v2_4, stored, "the tag").frames))
}

test "a very long ID is shown whole, and doesn't widen the other rows" {
  long = "x".repeat(5000)
  expect listed(chap(4, "a", 0, 1) + chap(4, long, 1, 2) + chap(4, "b", 2, 3)) == """
    ID3v2.4 tag with 3 chapters

    CHAPTER  START         END           TITLE
    a        00:00:00.000  00:00:00.001
    {long}  00:00:00.001  00:00:00.002
    b        00:00:00.002  00:00:00.003

    """
}
