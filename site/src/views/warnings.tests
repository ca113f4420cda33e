// What the page warns of beside the suspects.
import random
import test_tabs { BrowserTab, css, open_tab }
import ../rules/samples {
  bouncing_log, each_minute, good_trips, half_bad_log, log_of, repeating_trips, run_of, with_lines,
  without_line,
}
import ./page_helpers { load, suspects }

with test_tabs

fn repeaters(tab: BrowserTab) -> List<Text> { tab.texts(css(".suspects .slow-repeats")) }

test "a switch is named for its slow repeats, until the window makes them bounces" {
  tab = open_tab("/")
  load(tab, "Load a log", "slow.csv", repeating_trips(5, 45))
  expect repeaters(tab) == [
    "42 Left ramp top has slow repeats: 5 of its 15 hits came within 80 ms of the one before. They may be bounces, so try a wider bounce window in the Method tab.",
  ]
  expect tab.count(css(".suspect")) == 0 and tab.count(css(".lamp:not(.is-sound)")) == 0
  tab.click("Method")
  tab.type("Bounce window", "45")
  expect repeaters(tab) == []
  expect suspects(tab) == ["42 Left ramp top Bounces Bounced on 5 of 10 hits"]
}

test "none is named for two repeats, or for slower ones" {
  tab = open_tab("/")
  expect repeaters(tab) == []
  for file in [
    repeating_trips(2, 45),
    repeating_trips(5, 81),
    each_minute(10, [(0, 26), (1000, 26), (2000, 27)]),
  ] {
    load(tab, "Load a log", "twice.csv", file)
    expect repeaters(tab) == []
  }
}

test "switches are named in the order of their numbers, and only for the log on the bench" {
  tab = open_tab("/")
  load(tab, "Load a log", "first.csv", each_minute(3, [(0, 35), (50, 35), (1000, 23), (1060, 23)]))
  named = ["23 Left bumper", "35 Center target"].map(
    switch => "{switch} has slow repeats: 3 of its 6 hits came within 80 ms of the one before. They may be bounces, so try a wider bounce window in the Method tab."
  )
  expect repeaters(tab) == named
  load(tab, "Load a retest", "retest.csv", good_trips(10))
  expect repeaters(tab) == [] and tab.is_visible("Neither log shows a pattern.")
  tab.click("first.csv")
  expect repeaters(tab) == named
}

fn lone_ball_warnings(tab: BrowserTab, place: Str) -> List<Text> {
  tab.texts(css("{place} .few-lone-hits"))
}

fn warning(log: Str, counts: Str) -> Text {
  "In {log}, {counts} had a lone ball. Misses and phantoms can go unseen without one, so check its serves and drains."
}

test "a log in which under half the hits had a lone ball gets a warning" {
  tab = open_tab("/")
  expect lone_ball_warnings(tab, ".suspects") == []
  for (file, counts) in [
    (without_line(half_bad_log(), "0,serve"), "0 of 35 hits"),
    (with_lines(half_bad_log(), "0,serve"), "0 of 35 hits"),
    (with_lines(good_trips(10), "243000,serve"), "19 of 40 hits"),
    ("ms,event\n0,11", "0 of 1 hit"),
  ] {
    load(tab, "Load a log", "crowded.csv", file)
    expect lone_ball_warnings(tab, ".suspects") == [warning("this log", counts)]
  }

  load(tab, "Load a log", "half.csv", with_lines(good_trips(10), "300000,serve"))
  expect lone_ball_warnings(tab, ".suspects") == []
}

test "the comparison warns of either log, and says which" {
  tab = open_tab("/")
  crowded = with_lines(half_bad_log(), "0,serve")
  of_first = warning("the first log", "0 of 35 hits")
  load(tab, "Load a log", "crowded.csv", crowded)
  load(tab, "Load a retest", "retest.csv", half_bad_log())
  expect tab.texts(css(".comparison .badge")) == ["New"]
  expect lone_ball_warnings(tab, ".comparison") == [of_first]
  expect lone_ball_warnings(tab, ".suspects") == []

  late_serve = with_lines(good_trips(10), "243000,serve")
  of_retest = warning("the retest", "19 of 40 hits")
  load(tab, "Load a retest", "late.csv", late_serve)
  expect tab.is_visible("Neither log shows a pattern.")
  expect lone_ball_warnings(tab, ".comparison") == [of_first, of_retest]

  // A warning changes no verdict.
  load(tab, "Load a log", "first.csv", bouncing_log())
  load(tab, "Load a retest", "unserved.csv", log_of(run_of(34, 0, 5, 60_000)))
  expect tab.texts(css(".comparison .badge")) == ["Cured"]
  expect lone_ball_warnings(tab, ".comparison") == [warning("the retest", "0 of 5 hits")]
}

test "however balls come and go, the page warns just when most hits could show no miss" {
  set_time_limit(120s)
  tab = open_tab("/")
  var rng = random.new(each(1..=3))
  for _ in 0..12 {
    var file = "ms,event\n", balls = 0, hits = 0, lone = 0
    for second in 0..1 + rng.below(12) {
      at = second * 1000
      wanted = [0, 1, 1, 2][rng.below(4)]
      for _ in balls..wanted { file.add("{at},serve\n") }
      for _ in wanted..balls { file.add("{at},drain\n") }
      balls = wanted
      file.add("{at + 100},34\n")
      hits += 1
      lone += Int(balls == 1)

      // A bounce, a phantom and a press are no hits.
      if rng.chance(0.5) {
        file.add(
          "{at + 102},35\n{at + 120},34\n{at + 500},pause\n{at + 600},23\n{at + 700},resume\n"
        )
      }
    }

    load(tab, "Load a log", "drawn.csv", file)
    counts = "{lone} of {hits.with_noun("hit")}"
    expected: List<Text> = if lone < hits - lone { [warning("this log", counts)] } else { [] }
    expect lone_ball_warnings(tab, ".suspects") == expected
  }
}
