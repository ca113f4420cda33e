// Helpers for page tests that load logs.
import test_tabs { BrowserTab, css }

pub fn load(tab: BrowserTab, button: Str, name: Str, text: Str) {
  tab.add_file(name, "text/csv", text.bytes)
  tab.type(button, name)
}

pub fn ledger(tab: BrowserTab) -> Text {
  figures = tab.texts(css(".ledger dd"))
  "{figures[0]} = {figures[1]} + {figures[2]}"
}

pub fn on_bench(tab: BrowserTab) -> List<Text> { tab.texts(css(".log-bar [aria-pressed=true]")) }
