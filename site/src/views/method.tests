// The figures here were worked out apart from the page's code, from machine 1's raw log.
import test_tabs { css, open_tab }

test "a window moves closures between the ledger's columns, and loses none" with test_tabs {
  tab = open_tab("/")
  tab.click("Method")
  tab.type("Bounce window", "10")
  expect tab.texts(css(".ledger dd")) == ["4,352", "4,216", "136", "39", "67", "30"]
  tab.click("Reset the windows")
  expect tab.texts(css(".ledger dd")) == ["4,352", "4,163", "189", "92", "67", "30"]
  expect tab.value("Bounce window") == "40" and not tab.is_visible("Reset the windows")
  tab.type("Phantom window", "2")
  expect tab.texts(css(".ledger dd")) == ["4,352", "4,216", "136", "92", "30", "14"]
}

test "the evidence goes back to its first page when a window shortens it" with test_tabs {
  tab = open_tab("/")
  tab.click("Left inlane")
  tab.click(css(".pages button", text: "16"))
  tab.click("Method")
  tab.type("Bounce window", "5")
  expect tab.texts(css(".suspect.is-bounce .sequence time")).first() == "1:24"
}

test "the windows go up to 80 ms and 20 ms" with test_tabs {
  tab = open_tab("/")
  tab.click("Method")
  expect tab.attribute("Bounce window", "max") == "80"
  expect tab.attribute("Phantom window", "max") == "20"
}
