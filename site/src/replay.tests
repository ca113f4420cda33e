import test_tabs { css, open_tab, wait }

with test_tabs

test "a replay rolls the ball across the silent switch, and tells the story" {
  tab = open_tab("/")
  tab.click("Orbit top")
  tab.click("Replay 43:24")
  expect tab.texts(css(".story li"))[2..4]
    == ["Orbit top stayed silent", "Top lane A hit 1.35 s later"]
  wait(1500ms)
  expect tab.count(css(".story .reached")) == 2 and tab.count(css(".flash.is-miss")) == 0
  wait(1s)
  expect tab.attribute(css(".flash.is-miss"), "cx") == "130"
  wait(5s)
  expect tab.count(css(".flash")) == 5

  // The ball ends on the lamp of the sequence's last switch.
  last = tab.texts(css(".story li"))[4].cut_text(" hit").0
  expect tab.attribute(css(".pinball"), "transform") == tab.attribute(last, "transform")

  tab.click("Again")
  expect tab.count(css(".flash")) == 1
  tab.click("Close the replay")
  wait(1s)
  expect tab.count(css(".pinball, .story")) == 0
}

test "a second replay takes over from one that's running" {
  tab = open_tab("/")
  tab.click(css(".sequence:nth-child(1) button"))
  wait(2500ms)
  tab.click(css(".sequence:nth-child(2) button"))
  wait(500ms)
  expect tab.count(css(".story")) == 1 and tab.count(css(".sequence:nth-child(2) .reached")) == 1
}

test "choosing another switch ends the replay" {
  tab = open_tab("/")
  tab.click("Replay 0:45")
  expect tab.count(css(".pinball")) == 1
  tab.click("Scoop")
  wait(1s)
  expect tab.count(css(".pinball")) == 0
}
