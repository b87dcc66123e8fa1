// Reads what the studio makes of her pads: a download, or the reason that there's none.
import test_tabs { BrowserTab, css, role, wait }
import ../picture/measuring { tones_of }
import ../picture/plane { Plane }
import ./png

pub const blend_notice = css(".bench [role=status]")

pub fn downloaded_pixels(tab: BrowserTab) -> List<u8> {
  wait(300ms)
  tab.click("Download")
  wait(1s)
  png.pixels_in((tab.downloads().last() else panic("there was no download")).body)
}

pub fn downloaded_blend(tab: BrowserTab) -> Plane { tones_of(downloaded_pixels(tab), 900) }

// What's shown in place of a blend, which a screen reader is told too.
pub fn lack(tab: BrowserTab) -> Text {
  wait(300ms)
  expect tab.is_disabled("Download") and not tab.is_visible(role(:img, "Your blend"))
  expect tab.texts(css(".waiting p")) == tab.texts(blend_notice)
  tab.texts(css(".waiting p")).join("")
}
