// What the machine records during its test games. This is all that the detective gets to see.
import ./switches { Switch }

// Every time is in milliseconds since power-on.
pub const minute = 60_000
pub const session_minutes = 90

pub data Closure { at: Int, switch: Switch }

// A ball is in play from when it's served until it has drained, including both of those moments.
pub data Ball { game: Int, served: Int, drained: Int }

pub data Recording { closures: List<Closure>, balls: List<Ball> }
  where every i in 1..closures.size { closures[i - 1].at <= closures[i].at }

pub fn Ball.is_in_play(self, at: Int) -> Bool { @served <= at <= @drained }

pub fn balls_in_play(balls: [Ball], at: Int) -> Int { balls.count(ball => ball.is_in_play(at)) }

// One and the same ball, and no other, is in play at every moment of the stretch.
pub spec fn has_one_ball(balls: [Ball], from: Int, to: Int) -> Bool {
  any only in 0..balls.size {
    every at in from..=to {
      every i, ball in balls { ball.is_in_play(at) == (i == only) }
    }
  }
}

pub fn is_single_ball(balls: [Ball], from: Int, to: Int) -> Bool {
  claim if result { has_one_ball(balls, from, to) }

  only = balls.find_where(ball => ball.served <= from and to <= ball.drained) else return false
  for i, ball in balls {
    if i != only and ball.served <= to and from <= ball.drained { return false }
  }

  true
}
