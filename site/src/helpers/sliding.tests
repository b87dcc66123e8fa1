// Sets and reads the tuner's two sliders, from any room.
import test_tabs { BrowserTab }

pub fn set_sliders(tab: BrowserTab, centimeters: Str, meters: Str) {
  tab.click("Draw your own")
  tab.type("Picture width", centimeters)
  tab.type("Flipping distance", meters)
}

pub fn slider_values(tab: BrowserTab) -> (Text, Text) {
  tab.click("Draw your own")
  (tab.value("Picture width"), tab.value("Flipping distance"))
}
