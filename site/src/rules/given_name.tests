test "spaces are dropped at a name's ends, and several in a row count as one" {
  expect GivenName("  Act 2   finale ").text == "Act 2 finale"
  expect GivenName("\u{3000}Act\u{a0} 2\t\nfinale\u{a0}").text == "Act 2 finale"
  expect GivenName(each("", "   ", "\u{3000}\t")) == no_name
}

test "a longer name is cut to 24 characters, once its spaces are tidied" {
  expect GivenName("Midsummer night waltz in blue").text == "Midsummer night waltz in"
  expect GivenName("   Midsummer   night   waltz   in blue").text == "Midsummer night waltz in"
  expect GivenName("Midsummer night waltzes in blue").text == "Midsummer night waltzes"
}

// Each of these is one character to a reader, and none joins on to another.
const characters: List<Text> = [
  "W",
  "%",
  "Ю",
  "舞",
  "e\u{308}",
  "कि",
  "💃",
  "💃🏽",
  "🇪🇸",
  "👩\u{200d}👩\u{200d}👧",
]

test "a name has 24 characters in any alphabet, and none is cut in two" {
  character = characters[each(0..10)]
  expect GivenName(character.repeat(each(24, 25, 1000))).text == character.repeat(24)
}

test "a word keeps its invisible characters, which take no room, but they make no word alone" {
  // Persian needs a non-joiner, a red heart a selector, and Scotland's flag its tags.
  word = each(
    "می\u{200c}خواهم",
    "\u{2764}\u{fe0f}",
    "🏴\u{e0067}\u{e0062}\u{e0073}\u{e0063}\u{e0074}\u{e007f}",
    "\u{200b}".repeat(30) + "W".repeat(24),
  )
  expect GivenName(word).text == word and kept_before_caret(word, "") == word
  expect GivenName("\u{200e} {word} \u{200b}\u{2800}").text == word
  expect GivenName("\u{200b} \u{3164}\u{200d}") == no_name
  expect GivenName("W".repeat(23) + " \u{200b}W").text == "W".repeat(23)
}

type Key = space | wide_space | character(u8)

fn Key.text(self) -> Text {
  match self {
    :space => " "
    :wide_space => "\u{3000}"
    :character(number) => characters[Int(number) % characters.size]
  }
}

test "a name is what a plain model makes of the keys" (first: List<Key>, second: List<Key>) {
  keys = first + second
  var kept = List<Text>()
  for key in keys {
    if key is :character(_) {
      kept.push(key.text())
    } else if not kept.is_empty() and kept.last() != " " {
      kept.push(" ")
    }
  }

  kept.truncate(24)
  if kept.last() == " " { _ = kept.pop() }
  expect GivenName(keys.map(key => key.text()).join("")).text == kept.join("")
}

test "tidying a name again changes nothing" (keys: List<Key>, ending: Text) {
  name = GivenName(keys.map(key => key.text()).join("") + ending)
  expect GivenName(name.text) == name
  expect unicode.graphemes(name.text).list().count(character => appearance(character) != "") <= 24
}

test "a box takes what fits, and spaces that will be dropped take no room" {
  expect kept_before_caret("  Midsummer   night waltz in  ", "") == "  Midsummer   night waltz in  "
  expect kept_before_caret("Midsummer night waltz in b", "") == "Midsummer night waltz in"
  expect kept_before_caret("Midsummer nights", " waltz in") == "Midsummer night"
  expect kept_before_caret("Mid ", "summer night waltz in") == "Mid"
  expect kept_before_caret("A", "Midsummer night waltz in") == ""
  expect kept_before_caret("Midsummer night", " waltz in blue") == "Midsummer "
  expect kept_before_caret("W".repeat(24) + "\u{308}", "") == "W".repeat(24) + "\u{308}"
}

test "what a box keeps fits, and ends as it did" (first: List<Key>, second: List<Key>) {
  before = first.map(key => key.text()).join("")
  after = GivenName(second.map(key => key.text()).join("")).text
  name = GivenName(kept_before_caret(before, after) + after)
  expect name.text.ends_with(after)
  expect name.text == tidied(kept_before_caret(before, after) + after)
}
