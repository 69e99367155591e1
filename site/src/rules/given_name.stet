// The name that a dancer gives a skirt. Its characters are counted as a reader sees them, so a
// letter with its accents is one, and so is a flag.
import unicode

const max_characters = 24

// The text is empty if she hasn't given one.
pub type GivenName { pub readonly text: Text }

pub const no_name = GivenName { text: "" }

pub fn GivenName.new(typed: Str) -> GivenName {
  // The cut may fall just after a space.
  GivenName { text: unicode.trim(unicode.first_graphemes(tidied(typed), max_characters)) }
}

// What a box keeps of the text before its caret. That's where the excess was just typed or pasted,
// so what's after the caret is never pushed out.
pub fn kept_before_caret(before: Str, after: Str) -> Text {
  if length(before + after) <= max_characters { return before }

  // With a letter before it, a space at the start of `after` counts.
  room = max_characters - (length("x{after}") - 1)
  unicode.first_graphemes(tidied(before), max(room, 0))
}

fn length(typed: Str) -> Int { unicode.grapheme_count(tidied(typed)) }

fn tidied(typed: Str) -> Text { unicode.words(typed).join(" ") }
