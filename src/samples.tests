// Pictures and notes for the other tests.
import crc
import json

pub const sample_png: [u8] = embed "../test/pictures/sample.png"
pub const sample_jpeg: [u8] = embed "../test/pictures/sample.jpg"

// Returns a real PNG, which is different for each label.
pub fn png(label: Str) -> List<u8> {
  header_size = 33
  chunk = concat(["tEXtTitle", [0], label])
  var picture = copy sample_png[..header_size]
  picture.put_be32(u32(chunk.size - 4))
  picture.extend(chunk)
  picture.put_be32(crc.crc32(0, chunk))
  picture.extend(sample_png[header_size..])
  picture
}

// `more` is any other fields, as JSON.
pub fn note(share: Int = 1, dishes: [Text] = [], more: Str = "") -> Text {
  rest = if more.is_empty() { "" } else { ", {more}" }
  "\{\"share\": {share}, \"dishes\": [{dishes.map(dish => json.quote(dish)).join(", ")}]{rest}}"
}
