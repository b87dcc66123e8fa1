// Whether balancing has left her blend too pale, and which pad is the cause.
import ../picture/blend { Layers }
import ../picture/plane { Plane }
import ./sketch { Side }

// With the usual tuning, two dots of the pen give 0.01 as the lines and 0.03 as the blur, and a
// circle gives 0.07.
const least_clear_contrast = 0.04

// The pad that has too little on it, or none if the blend is clear enough.
pub fn sparse_side(layers: Layers) -> Side? {
  claim (result is not none) == (layers.fine.contrast() < 0.04)

  if not (layers.fine.contrast() < least_clear_contrast) { return none }

  // The two have the same contrast, so the one with the stronger peak has it in less room.
  if peak(layers.fine) >= peak(layers.coarse) { :near } else { :far }
}

fn peak(layer: Plane) -> F64 {
  var strongest = 0.0
  for tone in layer.tones { strongest = max(strongest, tone.abs()) }

  strongest
}
