import test_tabs { css }
import ../helpers { open_with }
import ../rules/shared_notes { brief }

with test_tabs

test "each attendee's summary can be read and copied" {
  tab = open_with("{brief} Sam will call tomorrow.")
  expect tab.is_visible("Actions (3)")
  tab.click("Summaries")
  expect tab.texts(css("article strong")) == ["Review it", "Send the budget"]
  expect tab.texts(css(".when")) == ["due Sun, Jan 17", "due Fri, Jan 15"]
  expect tab.is_visible("Choose an owner for 1 more action before you send these.")
  tab.click("Copy the summary for Dana Whitfield")
  expect tab.copied() == """
    Spring launch (a sample)
    Wednesday, January 6, 2027

    Actions for Dana Whitfield:
    - Send the budget (due Fri, Jan 15)
    """
}

test "copying everything includes the actions that have no owner" {
  tab = open_with("Sam will call tomorrow.")
  tab.click("Copy all")
  expect (tab.copied() else "").ends_with("""
    Actions for Sam Okafor: none

    Actions for Sam Lindqvist: none

    Still to be assigned:
    - Call (due Thu, Jan 7)
      From the notes: “Sam will call tomorrow.”
    """)
}
