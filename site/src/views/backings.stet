// The buttons that put a backing on a pad.
import icons { Icon }
import widgets/menus
import ../rules/animals { Animal }
import ../studio/desk
import ../studio/sketch { Side }

pub view BackingButtons(side: Side) {
  <menus.Menu class="ghost small" aria-label="Creature for the {side.name} picture">
    view label() {
      <Icon name={icons.paw_print}/> <span class="word">"Creature"</span>
    }
    for animal in Animal.all {
      <menus.MenuItem on.click={desk.make(:back(side, :creature(animal)))}>
        {animal.title}
      </menus.MenuItem>
    }
  </menus.Menu>
}
