// Reads and compares the names of dishes. Head office types them in the notes and the kitchen in
// the sold-out list, with different programs, so the same name is seldom the same bytes.
import unicode

// What's left of a name without all that depends on how it was typed.
pub type DishKey = Text

// Returns the characters that have one of Unicode's properties.
fn chars_with(property: Str) -> List<Char> {
  ranges = unicode.property_ranges(property) else panic("Unicode has that property")
  var chars = List<Char>()
  for range in ranges.chunks(2) {
    for code in range[0]..=range[1] { chars.push(Char.of(u32(code)) else continue) }
  }

  chars
}

const quotation_marks = chars_with("Quotation_Mark")
const dashes = chars_with("Dash")

// Apostrophes and quotation marks, and what people type in their place.
fn is_quote(c: Char) -> Bool {
  quotation_marks.has(c)
    or unicode.category(c) is :initial_punctuation | :final_punctuation
    or c is '`' | '´' | '\u{2032}' | '\u{2b9}'..='\u{2bd}' | '\u{5f3}' | '\u{5f4}' | '\u{1ffd}'
    or c is '\u{3008}'..='\u{300b}'  // Chinese title marks
}

// Unicode has promised never to add to these.
fn is_control(c: Char) -> Bool { c < ' ' or c is '\u{7f}'..='\u{9f}' }

fn is_invisible(c: Char) -> Bool {
  c.is_space() or is_control(c) or unicode.is_default_ignorable(c)
}

// Unicode 17's Quotation_Mark, Dash and Cc, as its own lists give them, and Chinese title marks.
spec fn is_mark(c: Char) -> Bool {
  Int(c) is 0x22 | 0x27 | 0xab | 0xbb | 0x2018..=0x201f | 0x2039 | 0x203a | 0x2e42 | 0x300c..=0x300f
    or Int(c) is 0x301d..=0x301f | 0xfe41..=0xfe44 | 0xff02 | 0xff07 | 0xff62 | 0xff63
    or Int(c) is 0x2d | 0x58a | 0x5be | 0x1400 | 0x1806 | 0x2010..=0x2015 | 0x2053 | 0x207b | 0x208b
    or Int(c) is 0x2212 | 0x2e17 | 0x2e1a | 0x2e3a | 0x2e3b | 0x2e40 | 0x2e5d | 0x301c | 0x3030
    or Int(c) is 0x30a0 | 0xfe31 | 0xfe32 | 0xfe58 | 0xfe63 | 0xff0d | 0x10d6e | 0x10ead
    or Int(c) is 0..=0x1f | 0x7f..=0x9f
    or c is '《' | '》' | '〈' | '〉'
}

// Whether a character helps to tell one dish from another.
fn counts(c: Char) -> Bool {
  claim if c.is_space() or is_mark(c) { not result }
  claim if c is 'a'..='z' | 'A'..='Z' | '0'..='9' { result }

  if c is 'a'..='z' | 'A'..='Z' | '0'..='9' { return true }
  not (is_invisible(c) or is_quote(c) or dashes.has(c))
}

fn text_of(chars: [Char]) -> Text {
  var text = ""
  for c in chars { text.push_char(c) }
  text
}

// Turkish pairs I with ı and İ with i, and other languages I with i. So all four are one letter.
fn without_case(name: Str) -> Text {
  unicode.name_key(name.replace("ı", "i")).replace("i\u{307}", "i")
}

// Folding turns some quotes into accents, and other characters into quotes, so it filters twice.
fn key_of_chars(name: [Char]) -> DishKey {
  folded = without_case(unicode.nfkc(text_of(name.filter(counts))))
  text_of(folded.char_list().filter(counts))
}

pub fn key(name: Str) -> DishKey { key_of_chars(name.char_list()) }

// Spaces, hyphens and quotes never hide a dish, wherever they are and however many there are.
pub proof fn spelling_is_ignored(
  start: List<Char>,
  one: List<Char>,
  other: List<Char>,
  end: List<Char>,
  a: List<Char>,
  b: List<Char>,
) {
  require a == start + one + end and b == start + other + end
  require every c in one + other { not counts(c) }

  claim key_of_chars(a) == key_of_chars(b)

  // The key depends on nothing but these.
  prove a.filter(counts) == b.filter(counts)
}

// These are all that Unicode says end a line.
spec fn ends_line(c: Char) -> Bool { Int(c) is 0x0a | 0x0b | 0x0c | 0x0d | 0x85 | 0x2028 | 0x2029 }

// A byte order mark may be all that's left of a list that has been emptied.
fn is_blank(c: Char) -> Bool { c.is_space() or c == '\u{feff}' }

// Whether the text has a whole line from one position to another, and it isn't blank.
spec fn is_line(text: [Char], from: Int, to: Int) -> Bool {
  0 <= from < to <= text.size
    and (from == 0 or ends_line(text[from - 1]))
    and (to == text.size or ends_line(text[to]))
    and (every at in from..to { not ends_line(text[at]) })
    and not text[from..to].all(is_blank)
}

// Whether some line of a list names the dish.
pub spec fn lists(text: [Char], dish: DishKey) -> Bool {
  any from in 0..text.size {
    any to in 0..=text.size {
      is_line(text, from, to) and key_of_chars(text[from..to]) == dish
    }
  }
}

// Returns the dishes that a list names, each with a line that names it.
pub fn parse_list(text: [Char]) -> Map<DishKey, Text> {
  // No line is missed, however it ends, and none is made up.
  claim every dish: DishKey {
    if lists(text, dish) { result.has(dish) }
  }

  claim every dish, _ in result { lists(text, dish) }

  var listed = Map<DishKey, Text>(), start = 0
  for end in 0..text.size + 1 {
    invariant 0 <= start <= end and (start == 0 or start > text.size or ends_line(text[start - 1]))
    invariant every inside in start..end { inside < text.size and not ends_line(text[inside]) }
    invariant every from in 0..text.size {
      every to in 0..end {
        if is_line(text, from, to) { listed.has(key_of_chars(text[from..to])) }
      }
    }

    if end < text.size and text[end] is not '\n'..='\r' | '\u{85}' | '\u{2028}' | '\u{2029}' {
      continue
    }

    line = text[start..end]
    if not line.all(is_blank) {
      prove is_line(text, start, end)
      listed[key_of_chars(line)] = text_of(line)
    }

    start = end + 1
  }

  listed
}
