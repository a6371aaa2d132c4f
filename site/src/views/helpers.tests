import test_tabs { BrowserTab }

// Types into a field and leaves it, which is when the page takes the entry.
pub fn enter(tab: BrowserTab, label: Str, text: Str) {
  tab.type(label, text)
  tab.press("tab")
}
