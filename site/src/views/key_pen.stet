// Lies over a pad, and draws on it by the keyboard. It shows only while it has the focus.
import ../picture/drawing { Point, frame_edge, frame_size }
import ../studio/sketch { Spot, Stroke, Tool }
import ./arrow_keys { arrow_step }

pub view KeyPen(tool: Tool, on.stroke: Stroke, ...div) {
  var tip = Point {}
  var last_mark: Point? = none

  fn move(step: Point) {
    @tip = Point {
      x: (@tip.x + step.x).clamp(-frame_edge, frame_edge),
      y: (@tip.y + step.y).clamp(-frame_edge, frame_edge),
    }
  }

  // Each mark is a whole stroke, so none is ever left unsaved.
  fn mark(from: Point) {
    on.stroke(Stroke { tool, spots: [Spot.near(from), Spot.near(@tip)] })
    @last_mark = @tip
  }

  fn press(event: KeyEvent) {
    if event.ctrl or event.alt or event.meta { return }
    match event.key {
      " " => if not event.repeat { mark(@tip) }
      "Enter" => if not event.repeat { mark(@last_mark else @tip) }
      else => move(arrow_step(event) else return)
    }

    event.prevent_default()
  }

  <div class="key-pen" role="application" tabindex="0" on.keydown={press(event)} ...>
    <svg viewBox="{-frame_edge} {-frame_edge} {frame_size} {frame_size}" aria-hidden="true">
      if @last_mark is some(from) {
        <line x1={from.x} y1={from.y} x2={@tip.x} y2={@tip.y}/>
      }
      <circle cx={@tip.x} cy={@tip.y} r={tool.width / 2.0 + 1.5}/>
    </svg>
    <p>
      "Arrows move, or creep with Shift. Space makes a dot, and Enter a line from the last mark."
    </p>
  </div>
}
