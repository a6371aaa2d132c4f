import test_tabs { BrowserTab, css }

// Types into a field and leaves it, which is when the page takes the entry.
pub fn enter(tab: BrowserTab, label: Str, text: Str) {
  tab.type(label, text)
  tab.press("tab")
}

// Returns each row of the table that's showing, as one line.
pub fn rows(tab: BrowserTab, columns: Size) -> List<Text> {
  tab.texts(css(".listing tbody td:not([colspan])"))
    .chunks(columns)
    .list()
    .map(row => row.join(" | "))
}
