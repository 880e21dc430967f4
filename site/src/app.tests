import test_tabs { css, open_tab }

with test_tabs

test "the owner, the task and the deadline are underlined as they're typed" {
  tab = open_tab("/")
  tab.type("Notes", "Dana will send the budget by next Friday, and I'll review it two days later.")
  expect tab.texts(css(".as-owner .words")) == ["Dana", "I"]
  expect tab.texts(css(".as-task .words")) == ["send the budget", "review it"]
  expect tab.texts(css(".as-deadline .words")) == ["by next Friday", "two days later"]
}
