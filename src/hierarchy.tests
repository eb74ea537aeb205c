import ./helpers { id, outline_in }
import ./samples { chap, ctoc }

fn traced(stored: [List<u8>]) -> Starts { trace(outline_in(stored.flat_map(f => f), :v2_3)) }

test "a table starts with the earliest chapter under it" {
  starts = traced([
    ctoc(3, "toc", "late part empty"),
    ctoc(3, "part", "late early early"),
    ctoc(3, "empty", ""),
    chap(3, "late", 50, 60),
    chap(3, "early", 20, 30),
  ])
  expect ["toc", "part", "late", "empty"].map(name => starts.of(id(name))) == [20, 20, 50, no_start]
}

test "tables may nest to any depth" {
  var stored: List<List<u8>> = [chap(3, "t0", 7, 8)]
  for level in 0..5000 { stored.push(ctoc(3, "t{level + 1}", "t{level}")) }
  expect traced(stored).of(id("t5000")) == 7
}

test "damage is explained" {
  expect traced([chap(3, "a", 0, 1), chap(3, "a", 1, 2)]) fails :damaged("the ID a is used twice")
  expect traced([chap(3, "a", 0, 1), ctoc(3, "a", "")]) fails :damaged("the ID a is used twice")
  expect traced([ctoc(3, "toc", "a")]) fails :damaged("table toc lists a, which isn't in the tag")
  expect traced([ctoc(3, "a", "b"), ctoc(3, "b", "a")]) fails :damaged(
    "table a leads to a table that contains itself"
  )
}
