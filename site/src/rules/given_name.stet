// The name that a dancer gives a skirt. Its characters are counted as a reader sees them, so a
// letter with its accents is one, and so is a flag, and an invisible one isn't counted.
import unicode

const max_characters = 24

// The text is empty if she hasn't given one.
pub type GivenName { pub readonly text: Text }
  // A name is never a blank.
  claim @text == "" or shows(@text)

pub const no_name = GivenName { text: "" }

pub fn GivenName.new(typed: Str) -> GivenName {
  // The cut may fall just after a space.
  GivenName { text: tidied(first_characters(tidied(typed), max_characters)) }
}

// What a box keeps of the text before its caret. That's where the excess was just typed or pasted,
// so what's after the caret is never pushed out.
pub fn kept_before_caret(before: Str, after: Str) -> Text {
  if length(before + after) <= max_characters { return before }

  // With a letter before it, a space at the start of `after` counts.
  room = max_characters - (length("x{after}") - 1)
  first_characters(tidied(before), max(room, 0))
}

// What a reader can see of a name. An accent may be typed as part of its letter or after it.
pub fn appearance(name: Str) -> Text {
  var seen = ""
  for character in name.chars {
    if not is_invisible(character) { seen.push_char(character) }
  }

  unicode.nfc(seen)
}

// Unicode's list leaves out blank Braille, and the markers that stand for a note or a picture.
fn is_invisible(character: Char) -> Bool {
  unicode.is_default_ignorable(character)
    or unicode.category(character) == :control
    or character is '\u{2800}' | '\u{fff9}'..='\u{fffc}'
}

fn shows(text: Str) -> Bool { text.chars.any(character => not is_invisible(character)) }

fn length(typed: Str) -> Int { unicode.graphemes(tidied(typed)).list().count(shows) }

fn first_characters(text: Str, count: Int) -> Text {
  var kept = "", room = count
  for character in unicode.graphemes(text) {
    if shows(character) { room -= 1 }
    if room < 0 { break }
    kept.add(character)
  }

  kept
}

// Invisible characters stay in a word, which may need them. A byte order mark is the exception,
// since `words` would make a space of it.
fn tidied(typed: Str) -> Text {
  unicode.words(typed.replace("\u{feff}", "")).filter(shows).join(" ")
}
