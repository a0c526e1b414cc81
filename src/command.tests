import codec

// What might follow a name: a key, something close to one, or any other word.
type Word = key([u8; 16]) | digits(count: u8) | spoiled([u8; 16], at: u8) | surname(Name)

fn Word.text(self) -> Text {
  match self {
    :key(bytes) => codec.hex(bytes)
    :digits(count) => "7".repeat(count % 40 + 1)
    :spoiled(bytes, at) => codec.hex(bytes)[..at % 32] + "g" + codec.hex(bytes)[at % 32 + 1..]
    :surname(name) => name
  }
}

test "after a name, one word of 32 hexadecimal digits is a key, and all else gets advice" (
  name: Name,
  second: Word,
  rest: List<Word>,
  is_shouted: Bool,
) {
  typed = "join {name} {second.text()} {rest.map(word => word.text()).join(" ")}"
  line = if is_shouted { typed.upper_ascii() } else { typed }
  if rest.is_empty() and codec.from_hex(second.text())?.size == 16 {
    request = parse_join(line)
    expect request.name == name and request.key == second.text()
  } else {
    expect parse_join(line) fails :name_of_several_words
  }
}

test "a second word gets the advice whatever the first is, and so do 31 or 33 digits" {
  words = each("Zoë Lee", "Lee, Ann", "ann {"0".repeat(31)}", "ann {"0".repeat(33)}")
  expect parse_join("join {words}") fails :name_of_several_words
}
