import test_tabs { BrowserTab, css }

// Adds labels through the dialog, which leaves the first of them showing.
pub fn add_labels(tab: BrowserTab, text: Str) {
  tab.click("Add labels")
  tab.paste("Paste them here", text)
  tab.click(css("dialog .primary"))
}

// The radius of the label that's showing, or else its status.
pub fn result_shown(tab: BrowserTab) -> Text {
  tab.texts(css(".outcome .radius")).first() else tab.texts(css(".outcome .badge"))[0]
}
