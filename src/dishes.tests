import unicode

test "how a name was typed doesn't matter" {
  typed = each(
    "CHEF'S  BIG\tCAFÉ ",
    "Chef’s\u{a0}Big\u{202f}Café",
    "Chef´s Big-Cafe\u{301}",
    "Chefʼs Big–Ca\u{ad}fé\u{200b}",
    "“Chefs BigCafé”",
    "Ｃｈｅｆ＇ｓ\u{3000}Ｂｉｇ Café",
  )
  expect key(typed) == key("Chef's Big Café")
}

test "different dishes stay different" {
  (one, other) = each(
    ("Fish", "Fish pie"),
    ("Bánh bò", "Bánh bơ"),
    ("Cola 1.5 l", "Cola 15 l"),
    ("1/2 chicken", "12 chicken"),
    ("ビール", "ビル"),
    ("🍔", "🍟"),
  )
  expect key(one) != key(other)
}

test "no character is told from its other case, or from its parts" {
  for code in 0..0x3100 {
    name = "a{Char.of(u32(code)) else continue}"
    others = [
      unicode.nfd(name),
      unicode.lower(name),
      unicode.upper(name),
      // Turkish pairs I with ı, and i with İ.
      unicode.lower(name.replace("I", "ı")),
      unicode.upper(name.replace("i", "İ")),
    ]

    for other in others { expect key(other) == key(name) }
  }
}

fn marks() -> Set<Char> {
  classes = ["Quotation_Mark", "Pi", "Pf", "Dash", "Pd", "Cc"].flat_map(name => chars_with(name))
  Set.of(classes + "《》〈〉".char_list())
}

test "no quotation mark, dash or control hides a dish, in a note or in the list" {
  for mark in marks() {
    for name in ["{mark}Café", "Ca{mark}{mark}fé", "Cafe{mark}\u{301}", "Café{mark}"] {
      expect key(name) == key("Café")
      if not mark.is_space() { expect parse_list(name.char_list()).keys() == [key("Café")] }
    }
  }
}

test "all other punctuation counts, but for primes, Hebrew quotes and other forms of the marks" {
  ignored = marks().union(Set.of("′׳\u{05f4}".char_list()))
  for c in Set.of(chars_with("P")).difference(ignored) {
    expect (key("a{c}b") == key("ab")) == unicode.nfkc("{c}").chars.all(part => ignored.has(part))
  }
}

test "a line may end in any way, and blank ones are skipped" {
  end = each("\n", "\r\n", "\r", "\u{b}", "\u{c}", "\u{85}", "\u{2028}", "\u{2029}")
  text = "\u{feff}{end}Soup{end}{end} {end}Fish pie{each("", end)}"
  expect parse_list(text.char_list())
    == Map.of(["Soup", "Fish pie"], line => (key(line), copy line))
}

test "a dish can be listed, whatever it's called" (name: List<Char>) {
  line = name.filter(c => not c.is_space() and c != '\u{feff}')
  if line.is_empty() { return }
  expect parse_list(['\r'] + line + ['\n']).keys() == [key_of_chars(name)]
}
