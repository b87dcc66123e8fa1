// The width and the distance that she wants her blend tuned for, which are kept in the browser.
import storage
import ../rules/tuning { Centimeters, Meters }
import ../shelf { shelf }

const width_key = "eagle-lion-width"
const distance_key = "eagle-lion-distance"

// A phone's picture is small, so it flips nearer.
var is_phone = Window.matches_media("(width < 600px)")
live default_width: Centimeters = if @is_phone { 7 } else { 18 }
live default_distance: Meters = if @is_phone { 1.5 } else { 3.0 }

// Each slider has a slot of its own, so that moving one, or damage to it, leaves the other alone.
live width_slot = storage.slot<Centimeters>(width_key, @default_width, area: :unsent)
live distance_slot = storage.slot<Meters>(distance_key, @default_distance, area: :unsent)
live saved_width = shelf<Centimeters>(@width_slot, width_key, @default_width)
live saved_distance = shelf<Meters>(@distance_slot, distance_key, @default_distance)

pub live width = @saved_width.value
pub live distance = @saved_distance.value
pub live is_unsaved = @saved_width.is_unsaved or @saved_distance.is_unsaved

// She has accepted the other slider as it stands, so it mustn't go back to some window's default.
pub fn set_width(centimeters: Int) {
  @saved_width.set(Centimeters.of(centimeters) else return)
  @saved_distance.save_as_it_is()
}

pub fn set_distance(meters: F64) {
  @saved_distance.set(Meters.of(meters) else return)
  @saved_width.save_as_it_is()
}
