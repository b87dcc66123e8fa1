// Every answer as a dot, in a column for its size, with a line where the reading flips.
import ../rules/flip
import ../rules/run { Answer, Reading, sizes }

const left = 40.0
const right = 380.0
const top = 48.0
const dot_spacing = 27.0

// Equal ratios of size take equal steps across the chart.
fn x_of(size: Int) -> F64 {
  share = (F64(size) / F64(flip.smallest)).ln() / (F64(flip.largest) / F64(flip.smallest)).ln()
  left + (right - left) * share
}

pub view Chart(answers: [Answer], flip_size: Int?) {
  <figure>
    <svg viewBox="0 0 420 236" role="group" aria-label="Your answers at each size">
      if flip_size is some(size) {
        <line class="flip" x1={x_of(size)} x2={x_of(size)} y1="24" y2="202"/>
        <text class="flip" x={x_of(size)} y="16">"Your flip"</text>
      }
      for size in sizes {
        <Column
          size={size}
          fine_count={flip.count_at(answers, size, :fine)}
          coarse_count={flip.count_at(answers, size, :coarse)}
        />
      }
    </svg>
    <figcaption>
      <span class="coarse">"● You saw the blur"</span>
      <span class="fine">"○ You saw the lines"</span>
    </figcaption>
  </figure>
}

view Column(size: Int, fine_count: Int, coarse_count: Int) {
  <g role="img" aria-label="At {size} pixels: blur {coarse_count}, lines {fine_count}">
    for row in 0..fine_count + coarse_count {
      reading: Reading = if row < fine_count { :fine } else { :coarse }
      <circle class={reading.name} cx={x_of(size)} cy={top + dot_spacing * F64(row)} r="9.5"/>
    }
    <text x={x_of(size)} y="222">"{size} px"</text>
  </g>
}
