// Counts the balls in play without going through them all, since a long log has thousands.
import ./recording { Ball, balls_in_play, has_one_ball, is_alone, one_ball_at }

part proofs/census

spec fn is_ascending(times: [Int]) -> Bool {
  every j in 0..times.size {
    every i in 0..j { times[i] <= times[j] }
  }
}

spec fn overlaps(ball: Ball, from: Int, to: Int) -> Bool {
  ball.served <= to and from <= ball.drained
}

pub type Census { pub readonly balls: List<Ball>, serves: List<Int>, drains: List<Int> }
  claim is_ascending(@serves) and is_permutation(@serves, @balls.map(ball => ball.served))
  claim is_ascending(@drains) and is_permutation(@drains, @balls.map(ball => ball.drained))

pub fn Census.new(balls: [Ball]) -> Census {
  claim result.balls == balls

  Census {
    balls,
    serves: balls.map(ball => ball.served).sorted(),
    drains: balls.map(ball => ball.drained).sorted(),
  }
}

// How many balls are in play at some moment of the stretch.
fn Census.during(self, from: Int, to: Int) -> Int {
  proved require from <= to
  claim result == @balls.count(ball => overlaps(ball, from, to))

  served = @serves.partition_point(at => at <= to)
  drained = @drains.partition_point(at => at < from)
  proof first_part_is_counted(@serves, @balls.map(ball => ball.served), served, at => at <= to)
  proof first_part_is_counted(@drains, @balls.map(ball => ball.drained), drained, at => at < from)

  // A ball that drained before the stretch is among those that were served by its end.
  proof drained_balls_were_served(@balls, from, to)
  served - drained
}

pub fn Census.in_play(self, at: Int) -> Int {
  claim result == balls_in_play(@balls, at)

  @during(at, at)
}

pub fn Census.is_single_ball(self, from: Int, to: Int) -> Bool {
  claim result == has_one_ball(@balls, from, to)

  proof one_ball_by_counts(@balls, from, to)
  from <= to and @during(from, to) == 1 and @in_play(from) == 1 and @in_play(to) == 1
}

// A log doesn't say which ball drained. However the serves and drains are paired, the same
// stretches have a lone ball, so a wrong guess can't make multiball into evidence.
pub proof fn pairing_changes_nothing(one: [Ball], other: [Ball], from: Int, to: Int) {
  require is_permutation(one.map(ball => ball.served), other.map(ball => ball.served))
  require is_permutation(one.map(ball => ball.drained), other.map(ball => ball.drained))
  claim balls_in_play(one, from) == balls_in_play(other, from)
  claim has_one_ball(one, from, to) == has_one_ball(other, from, to)

  same_times_overlap_alike(one, other, from, from)
  same_times_overlap_alike(one, other, to, to)
  if from <= to { same_times_overlap_alike(one, other, from, to) }
  one_ball_by_counts(one, from, to)
  one_ball_by_counts(other, from, to)
}
