// Writes the files that a phone or a paint program would.
import crc

fn add_segment(edit file: List<u8>, marker: u8, contents: [u8]) {
  file.extend([0xFF, marker])
  file.put_be16(u16(contents.size + 2))
  file.extend(contents)
}

// A gray JPEG that's stored on its side, and marked to be turned clockwise. The size and the places
// are the upright picture's. Each block of 8 by 8 pixels has one level, which takes no transform.
pub fn sideways_jpeg(width: Int, height: Int, level_at: fn(Int, Int) -> Int) -> List<u8> {
  var file: List<u8> = [0xFF, 0xD8], frame: List<u8> = [8]
  orientation: List<u8> = [
    0, 42, 0, 0, 0, 8, 0, 1, 1, 0x12, 0, 3, 0, 0, 0, 1, 0, 6, 0, 0, 0, 0, 0, 0,
  ]
  add_segment(edit file, 0xE1, concat(["Exif", [0, 0], "MM", orientation]))
  add_segment(edit file, 0xDB, [0] + List.filled(64, u8(8)))
  frame.put_be16(u16(width))
  frame.put_be16(u16(height))
  add_segment(edit file, 0xC0, frame + [1, 1, 0x11, 0])

  // The size of a step in level is written in four bits, and a block's end in one.
  add_segment(
    edit file,
    0xC4,
    [0, 0, 0, 0, 9] + List.filled(12, u8(0)) + List.filled_by(9, i => u8(i)),
  )
  add_segment(edit file, 0xC4, [0x10, 1] + List.filled(16, u8(0)))
  add_segment(edit file, 0xDA, [1, 1, 0, 0, 63, 0])
  var bits = Bits {}, last = 128
  for row in 0..width / 8 {
    for column in 0..height / 8 {
      level = level_at(width - 8 * row - 4, 8 * column + 4)
      step = level - last
      var size = 0
      while step.abs() >> size > 0 { size += 1 }
      bits.add(size, 4)
      bits.add(if step < 0 { step + (1 << size) - 1 } else { step }, size)
      bits.add(0, 1)
      last = level
    }
  }

  bits.add(127, 7)
  file + bits.bytes + [0xFF, 0xD9]
}

type Bits { bytes: List<u8> = [], spare: Int = 0, spare_count: Int = 0 }

fn Bits.add(edit self, number: Int, count: Int) {
  @spare = (@spare << count) | number
  @spare_count += count
  while @spare_count >= 8 {
    @spare_count -= 8
    byte = u8(@spare >> @spare_count)
    @spare &= (1 << @spare_count) - 1
    @bytes.push(byte)
    if byte == 0xFF { @bytes.push(0) }
  }
}

fn add_chunk(edit file: List<u8>, kind: Str, contents: [u8]) {
  body = concat([kind, contents])
  file.put_be32(u32(contents.size))
  file.extend(body)
  file.put_be32(crc.crc32(0, body))
}

// A PNG that isn't compressed. A color is red, green, blue and opacity, as in 0xFF0000FF.
pub fn png_of(width: Int, height: Int, color_at: fn(Int, Int) -> u32) -> List<u8> {
  var rows = List<u8>()
  for y in 0..height {
    rows.push(0)
    for x in 0..width { rows.put_be32(color_at(x, y)) }
  }

  var packed: List<u8> = [0x78, 1], low = 1, high = 0
  for block in rows.chunks(65535) {
    packed.push(0)
    packed.put_le16(u16(block.size))
    packed.put_le16(~u16(block.size))
    packed.extend(block)
  }

  for byte in rows {
    low = (low + byte) % 65521
    high = (high + low) % 65521
  }

  packed.extend([1, 0, 0, 0xFF, 0xFF])
  packed.put_be32(u32(high * 65536 + low))
  var file = concat([[0x89], "PNG\r\n", [0x1A], "\n"]), header = List<u8>()
  header.put_be32(u32(width))
  header.put_be32(u32(height))
  add_chunk(edit file, "IHDR", header + [8, 6, 0, 0, 0])
  add_chunk(edit file, "IDAT", packed)
  add_chunk(edit file, "IEND", [])
  file
}

// It's middle gray, with a black disc that lies at (25, disc_down) on a pad.
pub fn gray_png(disc_down: Int = 65) -> List<u8> {
  row = 8 * disc_down - 100
  png_of(800, 600, (x, y) => {
    if (x - 200) * (x - 200) + (y - row) * (y - row) < 100 { 0x000000FF } else { 0x808080FF }
  })
}

// A black ring on a transparent ground.
pub fn ring_png() -> List<u8> {
  png_of(200, 160, (x, y) => {
    if 50 * 50 < (x - 100) * (x - 100) + (y - 80) * (y - 80) < 60 * 60 { 0x000000FF } else { 0 }
  })
}
