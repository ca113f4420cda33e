import test_tabs { css, open_tab }

test "the matrix counts every closure, and shows which switches share a wire" with test_tabs {
  tab = open_tab("/")
  tab.click("Matrix")
  expect tab.texts(css(".cell small")).filter_map(text => text.cut(' ').0.to_int()).sum() == 4352
  tab.click(css(".cell .token", text: "14"))
  expect tab.texts(css(".dossier h2")) == ["Left inlane"]
  expect tab.texts(css(".cell[aria-pressed=true] small")) == ["307 closures"]
  expect tab.texts(css(".wired .token")).join(" ") == "11 12 13 14 15 16 17 24 34 44"
}
