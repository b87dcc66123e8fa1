// Checks the studio's layout.
import test_tabs { BrowserTab, css }

// Expects every control of the pads and the blend to be inside its own column.
pub fn expect_tidy_columns(tab: BrowserTab) {
  expect not tab.overflows_horizontally(css("html"))
  for number in 1..=3 {
    sheet = ".sheet:nth-child({number})"
    column = tab.bounding_box(css(sheet))
    controls = tab.bounding_boxes(css("{sheet} :is(h3, button, .segmented, [tabindex])"))
    expect controls.size > 1
    for box in controls {
      expect box.x > column.x - 0.5 and box.x + box.width < column.x + column.width + 0.5
    }
  }
}
