import test_tabs { BrowserTab, open_tab }

// The sample's attendees with these notes, on Wednesday, January 6, 2027.
pub fn open_with(notes: Str) -> BrowserTab {
  tab = open_tab("/")
  tab.type("Date", "2027-01-06")
  tab.type("Notes", "")
  tab.paste("Notes", notes)
  tab
}

pub fn enter(tab: BrowserTab, field: Str, text: Str) {
  tab.type(field, text)
  tab.press("enter")
}
