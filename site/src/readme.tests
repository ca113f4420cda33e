// The example in README.md runs as it's shown there.
import test_tabs { css, open_tab }
import ./rules/samples { without_line }
import ./views/page_helpers { comparison_rows, ledger, load, suspects }

const readme: Str = embed "../../README.md"

test "the README's log has a bounce, which its retest cures" with test_tabs {
  [_, first, _, retest, _] = readme.split_text("```\n").list() else panic("it shows two logs")
  tab = open_tab("/")
  load(tab, "Load a log", "first.csv", first)
  expect ledger(tab) == "6 = 3 + 3" and tab.texts(css(".lamp.is-bounce")) == ["34"]
  expect suspects(tab) == ["34 Left target Bounces Bounced on 3 of 3 hits"]
  expect tab.has_text(css(".advice"), "Clean the contacts") and tab.count(css(".sequence")) == 3

  load(tab, "Load a retest", "retest.csv", retest)
  expect suspects(tab) == [] and tab.is_visible("Did the repair work?")
  expect comparison_rows(tab) == ["34 Left target Bounces 3 of 3 0 of 5 Cured"]

  load(tab, "Load a retest", "retest.csv", without_line(retest, "5000,34"))
  expect comparison_rows(tab)
    == ["34 Left target Bounces 3 of 3 0 of 4 Unproved It needs 1 more chance."]
}
