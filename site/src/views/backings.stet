// The buttons that put a backing on a pad.
import icons { Icon }
import uploads
import widgets/menus
import widgets/toasts
import ../rules/animals { Animal }
import ../studio/desk
import ../studio/photo
import ../studio/sketch { Side }

pub type Choice = creature(Animal) | file(File)

// A photo takes a moment to read, and mustn't replace a backing that she chose after it.
pub action choose(side: Side, choice: Choice) {
  queue if running

  match choice {
    :creature(animal) => desk.make(:back(side, :creature(animal)))
    :file(file) => if await photo.from_file(file) is some(it) {
      desk.make(:back(side, :photo(it)))
    } else {
      message = "“{Files.name(file)}” couldn’t be read. Choose a JPEG or a PNG."
      toasts.show(message, kind: :error, duration: 10s)
    }
  }
}

pub view BackingButtons(side: Side) {
  <uploads.FileButton
    class="ghost small"
    aria-label="Photo for the {side.name} picture"
    data-tip="Choose a photo, or drop one on the pad"
    accept="image/jpeg,image/png"
    multiple={false}
    on.files={choose(side, :file(value.first() else return))}
  >
    <Icon name={icons.image}/>
    <span class="word">"Photo"</span>
  </uploads.FileButton>
  <menus.Menu
    class="ghost small"
    aria-label="Creature for the {side.name} picture"
    data-tip="Choose a creature"
  >
    view label() {
      <Icon name={icons.paw_print}/>
      <span class="word">"Creature"</span>
    }
    for animal in Animal.all {
      <menus.MenuItem on.click={choose(side, :creature(animal))}>{animal.title}</menus.MenuItem>
    }
  </menus.Menu>
}
