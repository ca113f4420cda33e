// Helpers for page tests, which load logs and read back what the page says of them.
import test_tabs { BrowserTab, css }

pub fn load(tab: BrowserTab, button: Str, name: Str, text: Str) {
  tab.add_file(name, "text/csv", text.bytes)
  tab.type(button, name)
}

pub fn ledger(tab: BrowserTab) -> Text {
  figures = tab.texts(css(".ledger dd"))
  "{figures[0]} = {figures[1]} + {figures[2]}"
}

pub fn on_bench(tab: BrowserTab) -> List<Text> { tab.texts(css(".log-bar [aria-pressed=true]")) }

// The heading of each suspect's card.
pub fn suspects(tab: BrowserTab) -> List<Text> { tab.texts(css(".suspect .heading")) }

// The switch of each card that's open.
pub fn open_suspects(tab: BrowserTab) -> List<Text> { tab.texts(css(".suspect.open strong")) }

pub fn comparison_rows(tab: BrowserTab) -> List<Text> { tab.texts(css(".comparison tbody tr")) }
