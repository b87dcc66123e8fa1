// The buttons that put a backing on a pad.
import icons { Icon }
import tasks
import uploads
import widgets/menus
import widgets/toasts
import ../rules/animals { Animal }
import ../studio/desk
import ../studio/photo
import ../studio/sketch { Side }

pub fn choose_photo(side: Side, file: File) { read_photo(file, desk.start_reading(side)) }

action read_photo(file: File, number: Int) {
  queue if running

  // Her later steps are waiting for this, so even a panic has to end in an answer.
  found = await tasks.isolated(() => await photo.from_file(file)) catch _ { none }
  desk.finish_reading(number, found)
  if found is none {
    message = "“{Files.name(file)}” couldn’t be read. Choose a JPEG or a PNG."
    toasts.show(message, kind: :error, duration: 10s)
  }
}

pub view BackingButtons(side: Side) {
  <uploads.FileButton
    class="ghost small"
    aria-label="Photo for the {side.name} picture"
    data-tip="Choose a photo, or drop one on the pad"
    accept="image/jpeg,image/png"
    multiple={false}
    on.files={choose_photo(side, value.first() else return)}
  >
    <Icon name={icons.image}/>
    <span class="word">"Photo"</span>
  </uploads.FileButton>
  <menus.Menu
    class="ghost small"
    aria-label="Creature for the {side.name} picture"
    data-tip="Choose a creature"
  >
    view label() {
      <Icon name={icons.paw_print}/>
      <span class="word">"Creature"</span>
    }
    for animal in Animal.all {
      <menus.MenuItem on.click={desk.make(:back(side, :creature(animal)))}>
        {animal.title}
      </menus.MenuItem>
    }
  </menus.Menu>
}
