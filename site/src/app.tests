import test_tabs { BrowserTab, css, open_tab }
import ./machine/session { run_session }
import ./rules/samples { half_bad_log, log_of, run_of, three_symptoms_log, trips, with_lines }
import ./views/page_helpers { comparison_rows, ledger, load }

with test_tabs

test "the lamps of machine 1's five faulty switches are lit" {
  tab = open_tab("/")
  expect tab.texts(css(".lamp.is-miss")) == ["41", "46"]
  expect tab.texts(css(".lamp.is-bounce")) == ["14"]
  expect tab.texts(css(".lamp.is-phantom")) == ["16", "47"]
}

test "a switch is chosen with the pointer or the keys" {
  tab = open_tab("/")
  tab.click("Scoop")
  expect tab.texts(css(".lamp[aria-pressed=true]")) == ["26"]
  tab.press_in("Popper", "enter")
  expect tab.texts(css(".lamp[aria-pressed=true]")) == ["27"]
}

test "the ledger accounts for every closure that the machine logged" {
  tab = open_tab("/")
  figures = tab.texts(css(".ledger dd")).filter_map(text => text.replace(",", "").to_int())
  [raw, accepted, set_aside, bounces, phantoms, unclear] =
    figures else panic("there are six figures")
  session = run_session(1, [])
  expect raw == session.recording.closures.size
  expect raw == accepted + set_aside and set_aside == bounces + phantoms + unclear

  // These are the phantoms that the faults really made while a ball was alone.
  expect phantoms == session.incidents.count(
    it => it.switch is :right_outlane | :orbit_exit
      and session.recording.balls.count(ball => ball.is_in_play(it.at)) == 1
  )
  expect bounces > phantoms > unclear > 0
}

test "lines run into the selected switch from what fired before, and out to what fired after" {
  tab = open_tab("/")
  tab.click("Orbit top")
  expect tab.attribute(css(".traffic.is-before"), "d") == "M26 360 C22 200 16 96 130 42"
  expect tab.count(css(".traffic.is-after[d^='M130 42']")) == 3
}

fn focused_tip(tab: BrowserTab) -> Text {
  ["aria-label", "data-tip"].filter_map(name => tab.attribute(css(":focus"), name)).join(": ")
}

test "the keys can get to everything that has a tooltip, on every sheet" {
  set_time_limit(5m)
  tab = open_tab("/")
  tab.click(each("Charts", "Log", "Matrix", "Method"))
  tab.focus("Next machine")

  // Tab goes round the page, and the right arrow goes along whatever has tooltips.
  var tips = Set<Text>()
  while not tab.is_focused("Machine") {
    is_new = tab.count(css("[data-tip]:focus")) == 1 and tips.add(focused_tip(tab))
    tab.press(if is_new { "right" } else { "tab" })
  }

  expect tips.size == tab.count(css("[data-tip]")) and tips.size > 28
}

test "every sheet fits a phone and a tablet" {
  set_time_limit(120s)
  tab = open_tab("/")
  tab.resize(each(360, 720), 800)
  for sheet in ["Log", "Matrix", "Method", "Charts"] {
    tab.click(sheet)
    expect not tab.overflows_horizontally(css("html"))
  }
}

test "nothing that's clicked or typed at random breaks the page" {
  set_time_limit(5m)
  open_tab("/").run_random_steps(150)
}

test "nor with a log and a retest loaded, which fit a phone too" {
  set_time_limit(5m)
  tab = open_tab("/")
  load(tab, "Load a log", "{"long".repeat(30)}.csv", trips(400, trip => trip >= 300))
  load(tab, "Load a retest", "{"longer".repeat(30)}.csv", three_symptoms_log)
  tab.resize(360, 800)
  expect tab.count(css(".comparison")) == 1 and not tab.overflows_horizontally(css("html"))
  tab.resize(1280, 800)
  tab.run_random_steps(80)
}

test "two logs of 50,000 events are compared, and outlast a reload" {
  set_time_limit(5m)
  var file = "ms,event\n"
  for i in 0..50_000 {
    file.add("{i * 575},{["serve", "41", "43", "drain"][i % 4]}\n")
  }

  tab = open_tab("/")
  load(tab, "Load a log", "first.csv", file)
  load(tab, "Load a retest", "retest.csv", file.replace(",43", ",42"))
  tab.reload()
  expect ledger(tab) == "25,000 = 25,000 + 0" and tab.value("To minute") == "540"
  expect comparison_rows(tab) == ["42 Left ramp top Misses balls 12500 of 12500 0 of 12500 Cured"]
}

test "a log of 50,000 events that's mostly pauses and presses is compared, and outlasts a reload" {
  set_time_limit(5m)
  var file = "ms,event\n0,serve\n"
  for i in 0..49_999 { file.add("{i * 575},{["pause", "42", "resume"][i % 3]}\n") }

  tab = open_tab("/")
  load(tab, "Load a log", "first.csv", half_bad_log())
  load(tab, "Load a retest", "retest.csv", file)
  tab.reload()
  expect ledger(tab) == "16,666 = 0 + 16,666" and tab.count(css(".strip .pause")) == 16_667
  expect comparison_rows(tab) == [
    "42 Left ramp top Misses balls 5 of 10 0 of 0 Unproved It needs 10 more chances. The switch has no accepted hit in the retest.",
  ]
}

test "a burst of 49,998 bounces is compared with a retest of as many slow repeats" {
  set_time_limit(5m)
  tab = open_tab("/")
  load(tab, "Load a log", "first.csv", with_lines(log_of("0,serve"), run_of(34, 0, 49_999, 20)))
  expect tab.has_text(css(".advice"), "Its longest burst had 49,998 bounces.")
  load(tab, "Load a retest", "retest.csv", with_lines(log_of("0,serve"), run_of(34, 0, 49_999, 50)))
  expect tab.has_text(css(".slow-repeats"), "49998 of its 49999 hits")
  expect comparison_rows(tab) == [
    "34 Left target Bounces 1 of 1 0 of 49999 Unproved The switch has slow repeats in the retest, which may be bounces. Try a wider bounce window.",
  ]
}
