import json

test "a name can't be blank or too long" {
  expect Name.read("  ") is none
  expect Name.read("é".repeat(40)) is not none
  expect Name.read("é".repeat(41)) is none
}

// Every character that has this Unicode property.
fn characters(property: Str) -> List<Char> {
  bounds = unicode.property_ranges(property) else panic("not a property")
  var found = List<Char>()
  for range in bounds.chunks(2) {
    for code in range[0]..=range[1] {
      if Char.of(u32(code)) is some(character) { found.push(character) }
    }
  }

  found
}

test "every kind of space is just a space" {
  for space in characters("White_Space") {
    expect Name("{space}Old{space} {space}brass{space}key{space}").key()
      == Name("Old brass key").key()
    expect Name.read("{space}") is none
  }
}

test "a character that can't be seen makes no name, and no other item" {
  for unseen in characters("Default_Ignorable_Code_Point") + characters("Cc") {
    expect Name.read("{unseen} {unseen}") is none
    if unseen.is_space() or unseen is '\u{e0020}'..='\u{e007f}' { continue }
    expect Name("{unseen} Br{unseen}ass {unseen} key{unseen}").key() == Name("Brass key").key()
  }
}

test "names that look different are different items" {
  // The flags of England and Scotland differ only in tag characters.
  england = "🏴\u{e0067}\u{e0062}\u{e0065}\u{e006e}\u{e0067}\u{e007f}"
  scotland = "🏴\u{e0067}\u{e0062}\u{e0073}\u{e0063}\u{e0074}\u{e007f}"
  names = ["Rose", "Rosé", "Ro se", "Rose 2", "Rose!", "薔薇", "🌹", england, scotland]
  expect Set.of(names.map(name => Name(name).key())).size == names.size
}

// Each row has the ways to write one letter or mark, with its accents apart or built in.
const spellings: List<List<Text>> = [
  ["i", "I", "İ", "ı", "I\u{307}", "i\u{307}"],
  ["í", "Í", "i\u{301}", "ı\u{301}", "İ\u{301}"],
  ["ị", "Ị", "ı\u{323}", "İ\u{323}", "I\u{323}\u{307}"],
  ["î", "Î"],
  ["'", "‘", "’"],
  ["`"],
  ["\""],
  ["z", "Z"],
  ["ż", "Ż", "z\u{307}"],
  ["c", "C"],
  ["ç", "Ç", "c\u{327}"],
]

test "two names are one item just when they have the same letters and marks, however written" {
  var items = Set<Text>()
  for firsts in spellings {
    for seconds in spellings {
      keys = firsts.flat_map(first => seconds.map(second => Name("{first}{second}").key()))
      expect Set.of(keys).size == 1 and items.add(keys[0])
    }
  }
}

test "every letter is the same item in either case" {
  for letter in characters("Cased") {
    for other in [unicode.upper("{letter}"), unicode.lower("{letter}")] {
      expect Name("{letter}").key() == Name(other).key()
    }
  }
}

// A saved guarantee may name its item in any way that matched when it was saved.
test "names that match by Unicode's own rules are one item" {
  pieces = ["I", "İ", "ı", "Í", "ż", "’", " ", "\u{307}", "\u{301}", "\u{323}", "\u{345}"]
  var texts: List<Text> = ["k"]
  for _ in 0..4 {
    texts = texts.flat_map(text => pieces.map(piece => "{text}{piece}"))
    for text in texts {
      expect Name(text).key() == Name(unicode.name_key(text)).key()
    }
  }
}

test "a name is the same item once it's been saved and read" (typed: Text) {
  name = Name.read(typed) else return
  expect json.try_decode<Name>(json.encode(name)) == name
}
