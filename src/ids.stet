// The element ID that names a chapter or a table of contents. It's stored with a zero after it, and
// its other bytes needn't be text.
import system

pub type Id { pub readonly bytes: List<u8> } where not bytes.has(0)

// Returns none if there's a zero among the bytes.
pub fn Id.from_bytes(bytes: [u8]) -> Id? {
  if bytes.has(0) { none } else { Id { bytes } }
}

// Returns an ID such as ch7 that isn't taken, counting up from `first`.
pub fn unused(prefix: Str, first: Size, taken: Set<Id>) -> Id {
  var number = Int(first)
  next_unused(prefix, edit number, taken)
}

// Like `unused`, and leaves `number` just past that ID's, so that the next call goes on from there.
pub fn next_unused(prefix: Str, edit number: Int, taken: Set<Id>) -> Id {
  loop {
    id = Id.from_bytes("{prefix}{number}") else panic("the prefix has no zero byte")
    number += 1
    if not taken.has(id) { return id }
  }
}

pub Id is Shown {
  // An ID is shown and typed with %XX for each byte that isn't plainly visible.
  fn text(self) -> Text {
    var text = ""
    for byte in @bytes {
      if byte is '!'..='~' and byte != '%' { text.push(byte) } else { text.add("%{byte.hex(2)}") }
    }

    text
  }
}

pub Id is FromText {
  misfit = "has to be an ID as the list shows it"

  // An argument's invalid bytes arrive as escapes, and the ID has the bytes themselves.
  fn read(text: Str) -> Id? {
    Id.from_bytes(try system.raw_name_bytes(text).percent_decode())
  }
}

expect Id.from_bytes([1, 'a', ' ', '%', 0xe9])?.text() == "%01a%20%25%e9"
expect Id.read("a%00") is none

test "an ID can be typed as it's shown" (id: Id) { expect Id.read(id.text()) == id }
