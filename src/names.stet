// The names that people give to things on the farm.
import unicode

pub type Name = Text where is_name(it), "must be one line of at most 200 bytes, and not blank"

fn is_name(text: Str) -> Bool {
  text.size <= 200 and unicode.trim(text) != "" and not text.chars.any(c => c.is_unsafe_to_print())
}

// A new field or ingredient needs one of these. An older one's name may be wholly invisible.
pub type VisibleName = Name where bare_key_of(it) != "", "must not be blank"

// Two names mean the same thing if they have the same key, as "Captan" and " captan" do.
pub fn key_of(name: Str) -> Text { unicode.name_key(name) }

fn is_space_or_invisible(c: Char) -> Bool {
  c.is_space() or c is '\u{ad}' | '\u{200b}'..='\u{200d}' | '\u{2060}' | '\u{feff}'
}

// Names with the same bare key only look different, as "North Block" and "northblock" do. It's for
// refusing a new field or ingredient, and not for finding one, since older rows may share it.
pub fn bare_key_of(name: Str) -> Text {
  // These go first, since one may stand between a letter and its accent.
  key_of(unicode.split_where(name, c => is_space_or_invisible(c)).join(""))
}

// Whether a new name is taken by one that's there.
pub spec fn look_alike(a: Str, b: Str) -> Bool {
  key_of(a) == key_of(b) or bare_key_of(a) == bare_key_of(b)
}

expect key_of(" Captan ") == key_of("CAPTAN")
expect ["", "  ", "a\nb", "a".repeat(201)].all(text => Name.of(text) is none)
