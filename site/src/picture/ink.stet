// Colors a gray picture, as if it were printed in dark ink on cream paper.
import ./plane { Plane }

// Both layers get the same colors, so that color can't give either of them away.
const ink = [14.0, 14.0, 22.0]
const cream = [255.0, 247.0, 226.0]

pub const pad_paper = [255.0, 252.0, 244.0]

// A pad's strokes take these, so that the eraser matches the white of a backing that's printed
// here.
pub const ink_color = css_color(ink)
pub const pad_paper_color = css_color(pad_paper)

fn css_color(levels: [F64; 3]) -> Text { "rgb({levels[0]} {levels[1]} {levels[2]})" }

// Four bytes for each pixel, which are red, green, blue and opacity.
pub fn print(picture: Plane, paper: [F64; 3] = cream) -> List<u8> {
  var bytes = List.filled(4 * picture.tones.size, u8(255))
  for i, tone in picture.tones {
    for channel in 0..3 {
      level = ink[channel] + (paper[channel] - ink[channel]) * tone
      bytes[4 * i + channel] = u8((level + 0.5).to_int_clamped(0, 255))
    }
  }

  bytes
}

expect print(Plane { width: 3, height: 1, tones: [-0.5, 0.0, 1.0] })
  == [0, 0, 0, 255, 14, 14, 22, 255, 255, 247, 226, 255]
