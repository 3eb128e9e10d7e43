import test_tabs { css, open_tab }
import ../page_helpers { add_labels }

test "every example in the guide can be placed" with test_tabs {
  examples = phrases.flat_map(it => it.1)
  tab = open_tab("/")
  tab.click("How it works")
  expect tab.is_visible("What it reads") and tab.is_visible("A whole catalogue")
  expect tab.has_text(css(".guide"), "“Decimals in a center”, under Assumptions, rounds")
  expect not tab.overflows_horizontally(css(".guide p:first-of-type"))
  tab.click("Close")
  add_labels(tab, examples.join("\n"))
  expect tab.is_visible("{8 + examples.size} of {13 + examples.size} placed")
}
