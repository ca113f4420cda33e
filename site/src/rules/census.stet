// Counts the balls in play without going through them all, since a long log has thousands.
import ./recording { Ball, balls_in_play, has_one_ball }

spec fn is_ascending(times: [Int]) -> Bool {
  every j in 0..times.size {
    every i in 0..j { times[i] <= times[j] }
  }
}

pub type Census { pub readonly balls: List<Ball>, serves: List<Int>, drains: List<Int> }
  claim is_ascending(@serves) and is_permutation(@serves, @balls.map(ball => ball.served))
  claim is_ascending(@drains) and is_permutation(@drains, @balls.map(ball => ball.drained))

pub fn Census.new(balls: [Ball]) -> Census {
  claim result.balls == balls

  Census {
    balls,
    serves: balls.map(ball => ball.served).sorted(),
    drains: balls.map(ball => ball.drained).sorted(),
  }
}

// How many balls are in play at some moment of the stretch.
fn Census.during(self, from: Int, to: Int) -> Int {
  proved require from <= to
  claim result == @balls.count(ball => ball.served <= to and from <= ball.drained)

  @serves.partition_point(served => served <= to)
    - @drains.partition_point(drained => drained < from)
}

pub fn Census.in_play(self, at: Int) -> Int {
  claim result == balls_in_play(@balls, at)

  @during(at, at)
}

pub fn Census.is_single_ball(self, from: Int, to: Int) -> Bool {
  claim result == has_one_ball(@balls, from, to)

  from <= to and @during(from, to) == 1 and @in_play(from) == 1 and @in_play(to) == 1
}
