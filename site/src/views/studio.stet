// The screen where the player draws two pictures of her own.
import icons { Icon }
import widgets/toasts
import widgets/tooltips
import ../studio/change
import ../studio/darkroom
import ../studio/desk
import ../studio/sketch { Side, Sketch, Tool }
import ./backings { BackingButtons }
import ./paper { Paper }
import ./tools { Tools }
import ./tuner { Handover, Tuner }
import ./walk { Walk }

// Each pad begins with the tool that suits its layer.
var near_tool = Tool.pen
var far_tool = Tool.brush

pub view Studio(on.measure) {
  <section class="studio">
    <hgroup>
      <h2>"Hide one picture in another"</h2>
      <p class.unsaid={desk.sketches.is_pinned}>
        "Draw anywhere on each pad. The two are centered and brought to one size for you."
      </p>
      <p class="pin-hint" class.unsaid={not desk.sketches.is_pinned}>
        "Drag the pins by their numbers onto the eyes, with 1 on the left and 2 on the right."
      </p>
    </hgroup>
    <div class="bar">
      <Toolbar/>
      <PinSwitch/>
    </div>
    <div class="bench">
      <Sheet
        side={:near}
        tool={edit @near_tool}
        title="Seen up close"
        hint="Lots of thin lines work best here."
      />
      <Sheet
        side={:far}
        tool={edit @far_tool}
        title="Seen from afar"
        hint="Big, bold shapes work best here."
      />
      <Outcome/>
    </div>
    <Tuner on.measure={on.measure()}/>
    <div class="handover"><Handover/></div>
  </section>
  <toasts.ToastList class="above-notice"/>
  <tooltips.Tooltips/>
}

view Toolbar() {
  <div class="row toolbar">
    <button class="ghost" disabled={not desk.can_undo} on.click={desk.step_back()}>
      <Icon name={icons.undo_2}/>
      "Undo"
    </button>
    <button class="ghost" disabled={not desk.can_redo} on.click={desk.step_forward()}>
      <Icon name={icons.redo_2}/>
      "Redo"
    </button>
    <button class="ghost" on.click={desk.make(:swap)}>
      <Icon name={icons.arrow_left_right}/>
      "Swap"
    </button>
  </div>
}

view PinSwitch() {
  live is_held = desk.sketches.has_backing()

  <label
    class="pin-switch"
    data-tip={if @is_held { some("A photo or a creature needs pins") } else { none }}
  >
    <input
      type="checkbox"
      role="switch"
      checked={desk.sketches.is_pinned}
      disabled={@is_held}
      on.change={desk.make(:set_pinned(checked))}
    />
    "Line up by pins"
  </label>
}

view Sheet(side: Side, edit tool: Tool, title: Str, hint: Str) {
  <div class="sheet">
    <header>
      <h3 class={if side == :near { "fine" } else { "coarse" }}>
        {title}
      </h3>
      <BackingButtons side={side}/>
      <ClearButton side={side}/>
    </header>
    <Paper side={side} tool={@tool} hint={hint}/>
    // Either pad may be the only one in the window, but a screen reader need hear this only once.
    <p class="unsaved danger" aria-live={if side == :near { "polite" } else { "off" }}>
      if desk.is_unsaved { "The pads aren’t saved." }
    </p>
    <Tools side={side} tool={edit @tool}/>
  </div>
}

view ClearButton(side: Side) {
  <button
    class="ghost small"
    aria-label="Clear the {side.name} picture"
    disabled={desk.sketches.on(side) == Sketch {}}
    on.click={desk.make(:clear(side))}
  >
    "Clear"
  </button>
}

view Outcome() {
  live lack: Text? = match darkroom.blank_sides {
    [] => none
    [side] => "The {side.name} pad has nothing to show in the blend."
    else => "The near pad and the far pad have nothing to show in the blend."
  }

  <div class="sheet">
    <header><h3>"Your blend"</h3></header>
    if darkroom.blend is not none {
      <Walk picture={darkroom.blend?.picture} label="Your blend"/>
    } else {
      <div class="waiting">
        <p>{@lack else "Draw on both pads, and your blend appears here."}</p>
        if change.has_room_for_example(desk.sketches) {
          <button on.click={desk.make(:try_example)}>"Try an example"</button>
        }
      </div>
    }
    // A screen reader announces a change only in a status that was there before it.
    <p class="paleness warning" role="status">
      if darkroom.blend?.sparse_side is some(side) {
        "Your blend is pale because the {side.name} pad has too little on it. Draw more there."
      } else if @lack is some(lack) {
        <span class="sr-only">{lack}</span>
      }
    </p>
  </div>
}
