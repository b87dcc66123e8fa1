// The screen where the player draws two pictures of her own.
import icons { Icon }
import ../studio/darkroom
import ../studio/desk { Side }
import ../studio/sketch { Tool }
import ./pad { Pad }
import ./tuner { Handover, Tuner }
import ./walk { Walk }

var tool = Tool.pen

pub view Studio(on.measure) {
  <section class="studio">
    <hgroup>
      <h2>"Hide one picture in another"</h2>
      <p>"Draw anywhere on each pad. The two are centered and brought to one size for you."</p>
    </hgroup>
    <Toolbar/>
    <div class="bench">
      <Sheet side={:near} title="Seen up close" hint="Lots of thin lines work best here."/>
      <Sheet side={:far} title="Seen from afar" hint="Big, bold shapes work best here."/>
      <Outcome/>
    </div>
    <Tuner on.measure={on.measure()}/>
    <div class="handover"><Handover/></div>
  </section>
}

view Toolbar() {
  <div class="row toolbar">
    <div class="segmented" role="group" aria-label="Tool">
      for choice in Tool.all {
        <button aria-pressed={@tool == choice} on.click={@tool = choice}>
          match choice {
            :pen => <Icon name={icons.pen}/>
            :brush => <Icon name={icons.brush}/>
            :eraser => <Icon name={icons.eraser}/>
          }
          {choice.title}
        </button>
      }
    </div>
    <button class="ghost" disabled={not desk.can_undo} on.click={desk.step_back()}>
      <Icon name={icons.undo_2}/>
      <span class="word">"Undo"</span>
    </button>
    <button class="ghost" disabled={not desk.can_redo} on.click={desk.step_forward()}>
      <Icon name={icons.redo_2}/>
      <span class="word">"Redo"</span>
    </button>
    <button class="ghost" on.click={desk.swap()}>
      <Icon name={icons.arrow_left_right}/>
      <span class="word">"Swap"</span>
    </button>
  </div>
}

view Sheet(side: Side, title: Str, hint: Str) {
  live sketch = desk.sketch_on(side)

  <div class="sheet">
    <header>
      <h3 class={if side == :near { "fine" } else { "coarse" }}>
        {title}
      </h3>
      <button
        class="ghost small"
        aria-label="Clear the {side.name} picture"
        disabled={@sketch.strokes.is_empty()}
        on.click={desk.clear(side)}
      >
        "Clear"
      </button>
    </header>
    <Pad
      aria-label="The {side.name} picture"
      sketch={@sketch}
      tool={@tool}
      on.stroke={desk.add_stroke(side, value)}
    />
    <small class="muted">{hint}</small>
  </div>
}

view Outcome() {
  <div class="sheet">
    <header><h3>"Your blend"</h3></header>
    if darkroom.blend is not none {
      <Walk picture={darkroom.blend} label="Your blend"/>
    } else {
      <div class="waiting">
        <p>"Draw on both pads, and your blend appears here."</p>
        <button on.click={desk.load_example()}>"Try an example"</button>
      </div>
    }
  </div>
}
