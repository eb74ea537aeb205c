// Why a command won't go on. Each case holds the details, worded for the user.
pub type Refusal =
  | damaged(Text)      // The tag breaks the format's rules.
  | unsupported(Text)  // The tag uses a part of the format that's left out.
  | unsafe(Text)       // The tag can be read, but rewriting it would break something.
  | another_tag(Text)  // A tag that follows the first one has chapters, or might.
  | bad_edit(Text)     // The edit makes no sense for this tag.
  | bad_notes(Text)    // The show notes can't be imported as they are.

pub fn Refusal.message(self) -> Text {
  match self {
    :damaged(why) => "the tag is damaged: {why}"
    :unsupported(why) => "not supported: {why}"
    :unsafe(why) => "can't be rewritten safely: {why}"
    :another_tag(why) => "another tag follows the first: {why}"
    :bad_edit(why) | :bad_notes(why) => why
  }
}
