// The row under a pad, with its tools and its Mirror button.
import icons { Icon }
import ../studio/desk
import ../studio/sketch { Side, Tool }

pub view Tools(side: Side, edit tool: Tool) {
  <div class="tools">
    <ToolPicker side={side} tool={edit @tool}/>
    <button
      class="ghost small"
      aria-label="Mirror the {side.name} picture"
      disabled={desk.sketches.on(side).is_empty()}
      on.click={desk.make(:mirror(side))}
    >
      <Icon name={icons.triangles_centerline_dashed_vertical}/>
      "Mirror"
    </button>
  </div>
}

view ToolPicker(side: Side, edit tool: Tool) {
  <div class="segmented" role="group" aria-label="Tools">
    for choice in Tool.all {
      <button
        aria-label="{choice.title} for the {side.name} picture"
        aria-pressed={@tool == choice}
        on.click={@tool = choice}
      >
        match choice {
          :pen => <Icon name={icons.pen}/>
          :brush => <Icon name={icons.brush}/>
          :eraser => <Icon name={icons.eraser}/>
        }
        {choice.title}
      </button>
    }
  </div>
}
