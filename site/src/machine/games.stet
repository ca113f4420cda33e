// Invents test games, as the switches that each ball really crossed. Nothing is faulty yet.
import random { Rng }
import ../rules/paths { is_guided, leads_to, lets_ball_loose }
import ../rules/recording { Ball, Closure, Recording, minute }
import ../rules/switches { Switch }

pub const session_minutes = 90
const power_off = session_minutes * minute

const balls_per_game = 3
const scoops_for_multiball = 4

// How often a loose ball finds each switch, compared with the others.
table appeal(switch: Switch) -> F64 {
  :left_ramp_entry or :right_ramp_entry or :orbit_entry => 11.0
  :left_sling or :right_sling or :scoop => 8.0
  :left_target or :center_target or :right_target => 6.0
  :left_outlane or :right_outlane       => 2.0
  _                                     => 4.0
}

// Bumpers and slingshots tend to knock the ball into their own kind, and the lanes feed the
// bumpers.
fn is_rebound(from: Switch, to: Switch) -> Bool {
  if from is :lane_a | :lane_b | :lane_c { return to.kind == :bumper }
  from != to and from.kind.has_coil and from.kind == to.kind
}

fn loose_odds(from: Switch, to: Switch) -> F64 {
  if is_guided(from, to) or not leads_to(from, to) { return 0.0 }
  if is_rebound(from, to) { 70.0 } else { appeal(to) }
}

fn next_switch(edit rng: Rng, from: Switch) -> Switch {
  guided = rng.choice(Switch.all.filter(to => is_guided(from, to)))
  rolls_back = lets_ball_loose(from) and rng.chance(0.2)
  if guided is some(next) and not rolls_back {
    // Most orbit shots are too fast to drop into the top lanes.
    return if from == :orbit_top and rng.chance(0.6) { :orbit_exit } else { next }
  }

  odds = Switch.all.map(to => loose_odds(from, to))
  Switch.all[rng.weighted(odds) else panic("a loose ball always has somewhere to go")]
}

fn travel_time(edit rng: Rng, from: Switch, to: Switch) -> Int {
  if from is :shooter | :scoop { return rng.between(1400, 2600) }
  if is_guided(from, to) { return rng.between(380, 820) }
  if is_rebound(from, to) { rng.between(200, 480) } else { rng.between(800, 2800) }
}

fn play_ball(edit rng: Rng, edit crossings: List<Closure>, served: Int) -> Ball {
  var at = served, switch = Switch.shooter
  loop {
    crossings.push(Closure { at, switch })
    if switch == :outhole { return Ball { served, drained: at } }
    next = next_switch(edit rng, switch)
    at += travel_time(edit rng, switch, next)
    switch = next
  }
}

fn last_drain(balls: [Ball]) -> Int? { balls.map(ball => ball.drained).max() }

// This isn't yet a recording, since it may run on past the end of the session.
data Game { closures: List<Closure>, balls: List<Ball> }

fn play_game(edit rng: Rng, start: Int) -> Game {
  var crossings = List<Closure>(), balls = List<Ball>(), had_multiball = false
  for _ in 0..balls_per_game {
    served = (last_drain(balls) else start) + rng.between(3000, 6000)
    balls.push(play_ball(edit rng, edit crossings, served))

    scoops = crossings.filter(crossing => crossing.switch == :scoop)
    if not had_multiball and scoops.get(scoops_for_multiball - 1) is some(lock) {
      had_multiball = true
      for delay in [1500, 4500] {
        balls.push(play_ball(edit rng, edit crossings, lock.at + delay))
      }
    }
  }

  Game { closures: crossings.sorted_by(crossing => crossing.at), balls }
}

pub data Games { count: Int, recording: Recording }

// Plays as many whole games as fit in the session.
pub fn play_games(edit rng: Rng) -> Games {
  var closures = List<Closure>(), balls = List<Ball>(), count = 0
  loop {
    played = play_game(edit rng, (last_drain(balls) else 0) + rng.between(8000, 25_000))
    if played.balls.any(ball => ball.drained >= power_off) {
      return Games { count, recording: Recording { closures, balls, end: power_off - 1 } }
    }

    closures.extend(played.closures)
    balls.extend(played.balls)
    count += 1
  }
}
