// The names that people give to things on the farm.
import unicode

pub type Name = Text where is_name(it), "must be one line of at most 200 bytes, and not blank"

fn is_name(text: Str) -> Bool {
  text.size <= 200 and unicode.trim(text) != "" and not text.chars.any(c => c.is_unsafe_to_print())
}

// Two names mean the same thing if they have the same key, as "Captan" and " captan" do.
pub fn key_of(name: Str) -> Text { unicode.name_key(name) }

expect key_of(" Captan ") == key_of("CAPTAN")
expect ["", "  ", "a\nb", "a".repeat(201)].all(text => Name.of(text) is none)
