// A button that fills the window with a blend, for someone to walk away from.
import icons { Icon }
import widgets/dialog
import ../picture/plane { Plane }
import ./picture { Picture }

// The style sheet cuts this down to fit the window.
const widest = 2400

pub view ShowButton(picture: Frozen<Plane>?, advice: Str, ...button) {
  var is_open = false

  <button disabled={picture is none} on.click={@is_open = true} ...>
    <Icon name={icons.maximize}/>
    "Show a friend"
  </button>
  if @is_open {
    <dialog.Dialog
      class="poster"
      aria-label="The blend, filling the window"
      on.close={@is_open = false}
    >
      <div class="mount">
        <Picture picture={picture} width={widest} aria-label="The blend, at full size"/>
      </div>
      <div class="advice">
        <p>{advice}</p>
        <button on.click={@is_open = false}>"Close"</button>
      </div>
    </dialog.Dialog>
  }
}
