// Opens the page on a device that has a class.
import test_tabs { BrowserTab, TabStorageArea, open_tab }
import ./children { saved_class, saved_inti, saved_sisa }

// Sisa is at #pupil-1, and Inti at #pupil-2.
pub fn open_class(
  address: Str,
  area: TabStorageArea = :unsent,
  browser: Str = "tab",
) -> BrowserTab {
  tab = open_tab(address, browser)
  tab.store(area, "classroom", saved_class([saved_sisa(), saved_inti]))
  tab.reload()
  tab
}

// One of several devices, each of which has its own Sisa and Inti.
pub fn open_device(name: Str) -> BrowserTab { open_class("/#teacher", browser: name) }

pub fn open_sample_class(browser: Str = "tab") -> BrowserTab {
  tab = open_tab("/#teacher", browser)
  tab.click("Look around with a sample class")
  tab
}

pub fn stored_class(tab: BrowserTab, area: TabStorageArea = :unsent) -> Text {
  tab.stored(area, "classroom") else panic("no class is saved")
}
