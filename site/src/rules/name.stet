// What an entry is called, and which names are the same item.
import unicode

pub const max_name_length = 40

const dot_above: Char = '\u{307}'
const dot_above_as_text = "{dot_above}"

pub type Name { pub readonly shown: Text }

pub Name is StandIn {
  fn stand_in(self) -> Text { copy @shown }

  // A saved outline may have a name that looks blank, and mustn't be lost for that.
  fn from_stand_in(take text: Text) -> Name? { Name.spelled(text) }
}

// Returns none for a name that looks blank or is too long.
pub fn Name.read(typed: Str) -> Name? {
  if looks_blank(typed) { none } else { Name.spelled(typed) }
}

// For a name that's written in the source.
pub fn Name.new(text: Str) -> Name { Name.read(text) else panic("not a valid name") }

fn Name.spelled(text: Str) -> Name? {
  shown = unicode.trim(text)
  if not 1 <= shown.char_count() <= max_name_length { return none }
  Name { shown: shown.words().list().join(" ") }
}

// Two entries are the same item if their keys match, so "Ruby" and " ruby" share one chance. The
// code calls such a key an `item`.
pub fn Name.key(self) -> Text {
  // A report asks for thousands of keys, so plain names skip the Unicode tables.
  if @shown.bytes.all(byte => byte is ' '..='~') { return @shown.lower_ascii() }

  // Only a saved name can look blank, and each of those stays an item of its own.
  if looks_blank(@shown) { return @shown }

  words = unicode.words(plain_spelling(@shown))
  without_dots_on_i(unicode.name_key(words.join(" ")))
}

// Leaves out what can't be seen, and writes each letter or mark in just one way.
fn plain_spelling(text: Str) -> Text {
  var plain = ""
  for character in text.chars {
    if is_invisible(character) and not tells_flags_apart(character) { continue }
    plain.push_char(plain_form(character))
  }

  plain
}

// Turkish pairs I with ı and İ with i. A name's language isn't known, so all four are one letter.
fn plain_form(character: Char) -> Char {
  match character {
    'İ' | 'ı' => 'i'
    '‘' | '’' => '\''
    else => character
  }
}

// İ can also be written as an I and a separate dot, with any other accents between them. This comes
// last, since only then is every such I in lower case.
fn without_dots_on_i(take key: Text) -> Text {
  if not key.contains(dot_above_as_text) { return key }
  var kept = "", is_on_i = false
  for character in unicode.nfd(key).chars {
    if unicode.mark_category(character) is none { is_on_i = character == 'i' }
    if not (is_on_i and character == dot_above) { kept.push_char(character) }
  }

  unicode.nfc(kept)
}

fn looks_blank(text: Str) -> Bool { text.chars.all(it => it.is_space() or is_invisible(it)) }

fn is_invisible(character: Char) -> Bool {
  unicode.is_default_ignorable(character)
    or (unicode.category(character) == :control and not character.is_space())
}

// These tag characters are all that differs between the flags of England and Scotland.
fn tells_flags_apart(character: Char) -> Bool { character is '\u{e0020}'..='\u{e007f}' }
