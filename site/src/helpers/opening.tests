// Opens the page in a tab.
import test_tabs { BrowserTab, open_tab, wait }

// Opens the page, and waits for its pictures to be made.
pub fn open_page(browser: Str = "tab") -> BrowserTab {
  tab = open_tab("/", browser: browser)
  wait(200ms)
  tab
}

pub fn open_studio(browser: Str = "tab") -> BrowserTab {
  tab = open_page(browser: browser)
  tab.click("Draw your own")
  tab
}

pub fn reopen_studio(tab: BrowserTab) {
  tab.reload()
  tab.click("Draw your own")
  wait(500ms)
}
