import unicode

test "how a name was typed doesn't matter" {
  typed = each(
    "CHEF'S  BIG\tCAFÉ ",
    "Chef’s\u{a0}Big\u{202f}Café",
    "Chef´s Big-Cafe\u{301}",
    "Chefʼs Big–Ca\u{ad}fé\u{200b}",
    "“Chefs BigCafé”",
    "Ｃｈｅｆ＇ｓ\u{3000}Ｂｉｇ Café",
  )
  expect key(typed) == key("Chef's Big Café")
}

test "different dishes stay different" {
  (one, other) = each(
    ("Fish", "Fish pie"),
    ("Bánh bò", "Bánh bơ"),
    ("Cola 1.5 l", "Cola 15 l"),
    ("1/2 chicken", "12 chicken"),
    ("ビール", "ビル"),
    ("🍔", "🍟"),
  )
  expect key(one) != key(other)
}

test "no character is told from its other case, or from its parts" {
  for code in 0..0x3100 {
    name = "a{Char.of(u32(code)) else continue}"
    others = [
      unicode.nfd(name),
      unicode.lower(name),
      unicode.upper(name),
      // Turkish pairs I with ı, and i with İ.
      unicode.lower(name.replace("I", "ı")),
      unicode.upper(name.replace("i", "İ")),
    ]

    for other in others { expect key(other) == key(name) }
  }
}

test "a line may end in any way, and blank ones are skipped" {
  end = each("\n", "\r\n", "\r", "\u{b}", "\u{c}", "\u{85}", "\u{2028}", "\u{2029}")
  text = "\u{feff}{end}Soup{end}{end} {end}Fish pie{each("", end)}"
  expect parse_list(text.char_list())
    == Map.of(["Soup", "Fish pie"], line => (key(line), copy line))
}

test "a dish can be listed, whatever it's called" (name: List<Char>) {
  line = name.filter(c => not c.is_space() and c != '\u{feff}')
  if line.is_empty() { return }
  expect parse_list(['\r'] + line + ['\n']).keys() == [key_of_chars(name)]
}
