// The name that a dancer gives a skirt. Its characters are counted as a reader sees them, so a
// letter with its accents is one, and so is a flag.
import unicode

const max_characters = 24

// The text is empty if she hasn't given one.
pub type GivenName { pub readonly text: Text }

pub const no_name = GivenName { text: "" }

pub fn GivenName.new(typed: Str) -> GivenName {
  // The cut may fall just after a space.
  GivenName { text: unicode.trim(unicode.first_graphemes(tidied(typed), max_characters)) }
}

fn tidied(typed: Str) -> Text { unicode.words(typed).join(" ") }
