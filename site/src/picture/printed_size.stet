// Gives a PNG file the size at which it's to be printed, which a canvas can't do.
import crc

const signature_size = 8

// A chunk has its size and its kind before its contents, and a checksum after them.
const chunk_overhead = 12

// The same picture, marked as `centimeters` wide, in place of any size that the browser gave it.
pub fn with_width(png: [u8], pixels_across: Int, centimeters: Int) -> List<u8> {
  var marked = List<u8>(), at = signature_size
  marked.extend(png[..at])
  while png.be32(at) is some(size) {
    chunk = png[at..at + chunk_overhead + Int(size)]
    kind = chunk[4..8]
    if kind != "pHYs".bytes { marked.extend(chunk) }
    if kind == "IHDR".bytes {
      marked.extend(density_chunk(per_meter(pixels_across, centimeters)))
    }

    at += chunk.size
  }

  marked
}

// A PNG takes only a whole number of pixels to the meter, so this is the nearest.
fn per_meter(pixels: Int, centimeters: Int) -> Int {
  require pixels > 0 and centimeters > 0

  claim 2 * (result * centimeters - 100 * pixels).abs() <= centimeters

  (200 * pixels + centimeters) / (2 * centimeters)
}

fn density_chunk(pixels_per_meter: Int) -> List<u8> {
  var chunk = List<u8>()
  chunk.put_be32(9)
  chunk.extend("pHYs")

  // That's across, down, and the code for meters.
  chunk.put_be32(u32(pixels_per_meter))
  chunk.put_be32(u32(pixels_per_meter))
  chunk.push(1)
  chunk.put_be32(crc.crc32(0, chunk[4..]))
  chunk
}
