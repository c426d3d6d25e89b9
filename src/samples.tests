// Pictures, notes and pairs for the other tests.
import crc
import json
import ./pairs { Pair }

pub const sample_png: [u8] = embed "../test/pictures/sample.png"
pub const sample_jpeg: [u8] = embed "../test/pictures/sample.jpg"

// Returns a real PNG, which is different for each label.
pub fn png(label: Str) -> List<u8> {
  header_size = 33
  chunk = concat(["tEXtTitle", [0], label])
  var picture = copy sample_png[..header_size]
  picture.put_be32(u32(chunk.size - 4))
  picture.extend(chunk)
  picture.put_be32(crc.crc32(0, chunk))
  picture.extend(sample_png[header_size..])
  picture
}

// `more` is any other fields, as JSON.
pub fn note(share: Int = 1, dishes: [Text] = [], more: Str = "") -> Text {
  rest = if more.is_empty() { "" } else { ", {more}" }
  "\{\"share\": {share}, \"dishes\": [{dishes.map(dish => json.quote(dish)).join(", ")}]{rest}}"
}

// Unless they're given, each name has a picture and a note file of its own. `more` is any other
// fields of the note, as JSON.
pub fn sample_pair(
  name: Str,
  picture: Str? = none,
  share: Int = 1,
  id: Str? = none,
  more: Str = "",
  note_file: Str? = none,
) -> Pair {
  var fields = List<Text>()
  if id is some(given) { fields.push("\"id\": {json.quote(given)}") }
  if not more.is_empty() { fields.push(more) }
  Pair.of(name, png(picture else name), note(share, more: fields.join(", ")), note_file else name)
}
