import ./samples { sample_jpeg, sample_png }

test "whole pictures are recognized" {
  expect whole_format(sample_png) == :png and whole_format(sample_jpeg) == :jpg
}

test "no part of a picture passes, even with zeros in place of the rest" {
  for picture in [sample_png, sample_jpeg] {
    for size in 0..picture.size {
      expect whole_format(picture[..size]) is none
      expect whole_format(concat([picture[..size], List.filled(picture.size - size, u8(0))]))
        is none
    }
  }
}

// The sample, with as many more bytes of pixels as a small photo has.
fn large_jpeg() -> List<u8> {
  end = sample_jpeg.size - 2
  concat([sample_jpeg[..end], List.filled(70_000, u8(0x55)), sample_jpeg[end..]])
}

test "a download that broke off, and began again in the same file, isn't a whole picture" {
  expect whole_format(large_jpeg()) == :jpg
  expect whole_format(concat([large_jpeg()[..30_000], large_jpeg()])) is none
}

test "a picture that's cut among its pixels isn't made whole by any picture after it" {
  for picture in [copy sample_png, copy sample_jpeg] {
    pixels =
      picture.find_bytes("IDAT") else picture.find_bytes([0xff, 0xda]) else panic("it has some")
    for size in pixels..picture.size {
      for next in [copy sample_png, copy sample_jpeg, large_jpeg()] {
        expect whole_format(concat([picture[..size], next])) is none
      }
    }
  }
}

test "a PNG with any byte damaged is refused" {
  for at in 0..sample_png.size {
    var damaged = copy sample_png
    damaged[at] ^= 0x10
    expect whole_format(damaged) is none
  }
}

test "the end of a JPEG's thumbnail isn't the end of the JPEG" {
  var start: List<u8> = [0xff, 0xd8, 0xff, 0xe1]
  start.put_be16(u16(sample_jpeg.size + 2))
  start.extend(sample_jpeg)
  expect whole_format(start) is none
  expect whole_format(concat([start, sample_jpeg[2..]])) == :jpg
}

test "a JPEG may have several scans, restart markers and padding" {
  scan: List<u8> = [0xff, 0xda, 0, 2, 7, 0xff, 0, 7, 0xff, 0xd3, 7]
  two_scans = concat([[0xff, 0xd8], scan, scan])
  expect whole_format(two_scans) is none
  expect whole_format(concat([two_scans, [0xff, 0xff, 0xd9]])) == :jpg
}

test "a file that ends without any pixels is refused" {
  expect whole_format([0xff, 0xd8, 0xff, 0xd9]) is none
  expect whole_format(concat([sample_png[..33], sample_png.last_items(12)])) is none
}

test "bytes after the end do no harm" {
  expect whole_format(concat([each(sample_png, sample_jpeg), "from a camera"])) is not none
}
