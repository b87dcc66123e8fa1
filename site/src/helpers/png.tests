// Reads back a PNG that a canvas wrote, which has four bytes for each pixel and isn't interlaced.

pub fn pixels_in(file: [u8]) -> List<u8> {
  width = Int(file.be32(16) else panic("there's no header"))
  if file[24] != 8 or file[25] != 6 or file[28] != 0 { panic("it's another kind of PNG") }
  unfiltered(inflated(contents_of(file, "IDAT")[2..]), 4 * width)
}

pub fn pixels_per_meter(file: [u8]) -> Int {
  density = contents_of(file, "pHYs")
  expect density.size == 9 and density[..4] == density[4..8] and density[8] == 1
  Int(density.be32(0) else panic("there's no printed size"))
}

// What's in all the chunks of one kind.
fn contents_of(file: [u8], kind: Str) -> List<u8> {
  var contents = List<u8>(), at = 8
  while file.be32(at) is some(size) {
    if file[at + 4..at + 8] == kind.bytes { contents.extend(file[at + 8..at + 8 + Int(size)]) }
    at += 12 + Int(size)
  }

  contents
}

// Each row begins with the kind of guess that its bytes are differences from.
fn unfiltered(rows: [u8], stride: Int) -> List<u8> {
  var pixels = List<u8>()
  for y in 0..rows.size / (stride + 1) {
    row = rows[y * (stride + 1)..]
    for x in 0..stride {
      left = if x >= 4 { Int(pixels[pixels.size - 4]) } else { 0 }
      up = if y > 0 { Int(pixels[pixels.size - stride]) } else { 0 }
      corner = if x >= 4 and y > 0 { Int(pixels[pixels.size - stride - 4]) } else { 0 }
      guess = match row[0] {
        0 => 0
        1 => left
        2 => up
        3 => (left + up) / 2
        else => [left, up, corner].min_by(it => (left + up - corner - it).abs()) else 0
      }

      pixels.push(u8.wrap(Int(row[x + 1]) + guess))
    }
  }

  pixels
}

// The rest is DEFLATE, as in RFC 1951.
type Bits { bytes: [u8], at: Int = 0 }

// A Huffman code, as its number of symbols of each length, and those symbols in order.
type Code { counts: List<Int>, symbols: List<Int> }

fn Code.new(lengths: [Int]) -> Code {
  used = List.filled_by(lengths.size, symbol => symbol).filter(symbol => lengths[symbol] > 0)
  Code {
    counts: List.filled_by(16, length => lengths.count(it => it == length)),
    symbols: used.sorted_by(symbol => lengths[symbol]),
  }
}

fn Bits.number(edit self, count: Int) -> Int {
  var number = 0
  for i in 0..count {
    number |= ((Int(@bytes[@at / 8]) >> (@at % 8)) & 1) << i
    @at += 1
  }

  number
}

fn Bits.symbol(edit self, code: Code) -> Int {
  var rank = 0, skipped = 0
  for count in code.counts[1..] {
    rank = 2 * rank + @number(1)
    if rank < count { return code.symbols[skipped + rank] }
    rank -= count
    skipped += count
  }

  panic("no symbol has that code")
}

// Past the first few symbols for a length or a distance, each `group` of them has another bit.
fn Bits.amount(edit self, symbol: Int, group: Int) -> Int {
  if symbol < group { return symbol }
  extra = symbol / group - 1
  ((group + symbol % group) << extra) + @number(extra)
}

// A block's code for its bytes and lengths, and its code for distances.
fn Bits.codes(edit self) -> (Code, Code) {
  first_count = @number(5) + 257
  total = first_count + @number(5) + 1
  order = [16, 17, 18, 0, 8, 7, 9, 6, 10, 5, 11, 4, 12, 3, 13, 2, 14, 1, 15]
  var header = List.filled(19, 0)
  for i in 0..@number(4) + 4 { header[order[i]] = @number(3) }

  code = Code(header)
  var lengths = List<Int>()
  while lengths.size < total {
    (length, times) = match @symbol(code) {
      16 => (lengths[lengths.size - 1], 3 + @number(2))
      17 => (0, 3 + @number(3))
      18 => (0, 11 + @number(7))
      other => (other, 1)
    }

    lengths.grow_by(times, length)
  }

  (Code(lengths[..first_count]), Code(lengths[first_count..]))
}

fn standard_codes() -> (Code, Code) {
  lengths = List.filled(144, 8) + List.filled(112, 9) + List.filled(24, 7) + List.filled(8, 8)
  (Code(lengths), Code(List.filled(30, 5)))
}

fn inflated(packed: [u8]) -> List<u8> {
  var bits = Bits { bytes: packed }, out = List<u8>(), is_last = false
  while not is_last {
    is_last = bits.number(1) == 1
    kind = bits.number(2)
    if kind == 0 {
      bits.at = bits.at.ceil_div(8) * 8
      for _ in 0..bits.number(32) % 65536 { out.push(u8(bits.number(8))) }

      continue
    }

    (literals, distances) = if kind == 1 { standard_codes() } else { bits.codes() }
    loop {
      symbol = bits.symbol(literals)
      if symbol == 256 { break }
      if symbol < 256 {
        out.push(u8(symbol))
        continue
      }

      length = if symbol == 285 { 258 } else { 3 + bits.amount(symbol - 257, 4) }
      distance_symbol = bits.symbol(distances)
      distance = 1 + bits.amount(distance_symbol, 2)
      for _ in 0..length { out.push(out[out.size - distance]) }
    }
  }

  out
}
