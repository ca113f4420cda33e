import ../rules/misses { find_hops, find_misses }
import ../rules/recording { balls_in_play }
import ../rules/sifting { Windows, sift }

fn games_of(seed: Int) -> Recording {
  var rng = random.new(seed)
  play_games(edit rng).recording
}

test "a lone ball keeps to the known paths, so sound switches are never blamed" {
  journal = sift(games_of(each(1..=5)), Windows {})
  hops = find_hops(journal)
  expect hops.size > 1500
  for hop in hops {
    expect leads_to(journal.played[hop.from].switch, journal.played[hop.to].switch)
  }

  expect find_misses(journal) == []
}

test "multiball jumbles the log enough to look like misses" {
  games = games_of(1)
  var jumps = 0
  for i in 1..games.closures.size {
    (from, to) = (games.closures[i - 1], games.closures[i])
    if balls_in_play(games.balls, to.at) > 1 and not leads_to(from.switch, to.switch) { jumps += 1 }
  }

  expect jumps > 100
}

test "the games fill the session, use every switch, and drain every ball" {
  games = games_of(each(1..=5))
  expect 75 * minute < (last_drain(games.balls) else 0) < 90 * minute
  expect Set.of(games.closures.map(closure => closure.switch)).size == 28
  expect games.closures.count(closure => closure.switch == :outhole) == games.balls.size
}

// The detective takes these times as given, so the rule about multiball rests on them.
test "each ball is in play from its closure of the shooter lane to one of the outhole" {
  games = games_of(each(1..=5))
  serves = games.closures.filter(it => it.switch == :shooter).map(it => it.at)
  drains = games.closures.filter(it => it.switch == :outhole).map(it => it.at)
  expect games.balls.map(ball => ball.served).sorted() == serves
  expect games.balls.map(ball => ball.drained).sorted() == drains
  expect games.closures.all(it => balls_in_play(games.balls, it.at) >= 1)
}
