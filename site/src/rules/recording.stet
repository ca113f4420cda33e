// What the machine records during its test games. This is all that the detective gets to see.
import ./switches { Switch }

// Every time is in milliseconds since power-on.
pub const minute = 60_000
pub const time_limit = 8 * 60 * minute

pub type Time = Int where 0 <= it < time_limit

// Each pause and each resume begins a new spell. They count from 0, so the odd ones are pauses.
pub data Closure { at: Int, switch: Switch, spell: Int = 0 } where at >= 0

pub fn Closure.is_by_hand(self) -> Bool { @spell % 2 == 1 }

// A ball is in play from when it's served until it has drained, including both of those moments.
pub data Ball { served: Int, drained: Int } where served <= drained

pub data Stretch { from: Int, to: Int }

// `end` is the last moment that was recorded.
pub data Recording { closures: List<Closure>, balls: List<Ball>, end: Time }
  where every i in 1..closures.size { closures[i - 1].at <= closures[i].at }
    and every closure in closures { closure.at <= end }

pub fn Ball.is_in_play(self, at: Int) -> Bool { @served <= at <= @drained }

pub fn balls_in_play(balls: [Ball], at: Int) -> Int { balls.count(ball => ball.is_in_play(at)) }

pub spec fn is_alone(balls: [Ball], only: Int, at: Int) -> Bool {
  every i, ball in balls { ball.is_in_play(at) == (i == only) }
}

// One and the same ball, and no other, is in play at every moment of the stretch. One that ends
// before it begins has no moments, and mustn't pass for that reason.
pub spec fn has_one_ball(balls: [Ball], from: Int, to: Int) -> Bool {
  from <= to and any only in 0..balls.size {
    every at in from..=to { is_alone(balls, only, at) }
  }
}

// The log's count of balls in play agrees with that.
pub proof fn one_ball_at(balls: [Ball], from: Int, to: Int, at: Int) {
  claim if has_one_ball(balls, from, to) and from <= at <= to { balls_in_play(balls, at) == 1 }
}

pub spec fn has_two_balls(balls: [Ball], at: Int) -> Bool {
  any j in 0..balls.size {
    any i in 0..j { balls[i].is_in_play(at) and balls[j].is_in_play(at) }
  }
}

pub spec fn has_multiball(balls: [Ball], from: Int, to: Int) -> Bool {
  any at in from..=to { has_two_balls(balls, at) }
}

// This isn't the opposite of `has_one_ball`, since a stretch may have no ball for part of it.
pub fn meets_multiball(balls: [Ball], from: Int, to: Int) -> Bool {
  claim result == has_multiball(balls, from, to)

  for j, ball in balls {
    (start, end) = (max(from, ball.served), min(to, ball.drained))
    if start > end { continue }
    if balls[..j].first_where(it => it.served <= end and start <= it.drained) is some(other) {
      prove has_two_balls(balls, max(start, other.served))
      return true
    }
  }

  false
}
