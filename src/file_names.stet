// The names of the files in a map's folder `patches`. Each is a number and an ending.
import ./layers { PatchId }

pub type FileKind =
  | patch     // a survey or a join
  | draft     // a patch as it's written, until a saved catalog lists it
  | revision  // an empty file, which a withdrawal or a reinstatement leaves

pub fn file_name(kind: FileKind, number: Int) -> Text { "{number.zero_pad(6)}{ending(kind)}" }

// Returns none unless this is just the name that a file of that kind would be given.
pub fn number_in(name: Str, kind: FileKind) -> PatchId? {
  digits = try name.strip_suffix(ending(kind))
  number = try PatchId.of(try digits.parse_digits(10))
  if number.zero_pad(6) == digits { number } else { none }
}

table ending(kind: FileKind) -> Str {
  :patch    => ".patch"
  :draft    => ".draft"
  :revision => ".revision"
}
