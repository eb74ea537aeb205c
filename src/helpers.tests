// Makes the program's own values for tests. The samples and the model stay clear of this module.
import ./frames
import ./ids { Id }
import ./outlines { Outline }
import ./sizes { Version }

pub fn id(name: Str) -> Id { Id.read(name) else panic("a valid ID") }

// The chapters and tables in a row of frames.
pub fn outline_in(stored: [u8], version: Version = :v2_4) -> Outline {
  outlines.read(version, frames.read(version, stored, "the tag").frames)
}
