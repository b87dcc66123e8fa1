import codec

// The parts of a file, as Python's zlib wrote them.
const header = "89504e470d0a1a0a0000000d49484452000000010000000108060000001f15c489"
const pixels = "0000000d49444154789c63606462fe0f0001140106d6b9a6450000000049454e44ae426082"
const at_96_to_the_inch = "000000097048597300000ec400000ec401952b0e1b"
const at_3000_to_the_meter = "000000097048597300000bb800000bb8013eb21817"

test "a file gets one printed size, ahead of its pixels, and is otherwise unchanged" {
  file = codec.from_hex(header + each("", at_96_to_the_inch) + pixels) else panic("it isn't hex")
  expect codec.hex(with_width(file, 900, 30)) == header + at_3000_to_the_meter + pixels
}

expect [5, 7, 13, 18, 60].map(it => per_meter(900, it)) == [18000, 12857, 6923, 5000, 1500]
expect per_meter(900, 11) == 8182
