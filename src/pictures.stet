// Tells a whole picture from one that's still arriving, or that was cut short on its way. It
// follows the file's structure from start to end, and doesn't decode the pixels.
import crc

pub type Format = png | jpg

// Returns the format that the contents are in, or none unless they're a whole picture.
pub fn whole_format(contents: [u8]) -> Format? {
  claim never panics

  if is_whole_png(contents) { :png } else if is_whole_jpeg(contents) { :jpg } else { none }
}

const png_signature: [u8; 8] = [0x89, 'P', 'N', 'G', '\r', '\n', 0x1a, '\n']

// Each chunk has a length, a kind, its data and a checksum.
fn is_whole_png(contents: [u8]) -> Bool {
  var rest = contents.strip_prefix(png_signature) else return false
  if rest.slice(4, 8) != "IHDR".bytes { return false }

  var has_pixels = false
  while rest.be32(0) is some(length) {
    checksum_at = 8 + Int(length)
    if checksum_at > rest.size - 4 { return false }
    if rest.be32(checksum_at) != crc.crc32(0, rest[4..checksum_at]) { return false }

    kind = rest[4..8]
    if kind == "IEND" { return has_pixels }
    if kind == "IDAT" { has_pixels = true }
    rest = rest[checksum_at + 4..]
  }

  false
}

const start_of_image = 0xd8
const end_of_image = 0xd9
const start_of_scan = 0xda

// Six bytes, and two for each of at most four colors.
const longest_scan_header = 14

// Each marker is 0xff and a code. Most begin a segment that gives its length, and skipping those
// keeps the end of an embedded thumbnail from passing for the end of the picture.
fn is_whole_jpeg(contents: [u8]) -> Bool {
  var rest = contents.strip_prefix([0xff, start_of_image]) else return false
  var has_pixels = false
  while rest is [0xff, code, ..] {
    match code {
      pictures.end_of_image => return has_pixels
      // A second start, or a second frame's header, means that it broke off and another began.
      pictures.start_of_image => return false
      0xc0..=0xc2 if has_pixels => return false
      0xff => rest = rest[1..]                // This is padding.
      0x00 | 0xd0..=0xd7 => rest = rest[2..]  // These come among the pixels, and have no length.
      else => {
        length = Int(rest.be16(2) else return false)
        if length < 2 or length > rest.size - 2 { return false }
        if code == start_of_scan {
          if length > longest_scan_header { return false }
          has_pixels = true
        }

        rest = rest[2 + length..]
      }
    }

    if has_pixels { rest = rest[rest.find_or_end(0xff)..] }
  }

  false
}
