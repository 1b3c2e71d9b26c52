// Tells a version in a changelog's text from the lack of one. This only applies to a text, since an
// entry that the caller makes may have an empty version, which is matched like any other.

// A version that a text could give.
pub type Version = Text where it.size > 0

// What an entry from a text holds if it has no version, and so what a refusal names it by. No
// Version equals it.
pub const missing_version = ""

// Returns none for an empty name, which no entry of a text can be for.
pub fn as_version(name: Str?) -> Version? {
  claim if name is some(given) and given.size > 0 { result == name } else { result is none }

  Version.of(try name)
}
