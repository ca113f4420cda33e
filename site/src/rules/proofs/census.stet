// Shows that the sorted times give the same answers as the balls themselves.
part of census

proof fn first_part_is_counted(sorted: [Int], times: [Int], size: Int, counts: fn(Int) -> Bool) {
  require is_permutation(sorted, times), 0 <= size <= sorted.size
  require every i, at in sorted { counts(at) == (i < size) }
  claim times.count(counts) == size

  prove sorted[..size].count(counts) == size
}

proof fn drained_balls_were_served(balls: [Ball], from: Int, to: Int) {
  require from <= to
  claim balls.count(ball => overlaps(ball, from, to))
    == balls.map(ball => ball.served).count(at => at <= to)
      - balls.map(ball => ball.drained).count(at => at < from)
}

proof fn same_times_overlap_alike(one: [Ball], other: [Ball], from: Int, to: Int) {
  require from <= to
  require is_permutation(one.map(ball => ball.served), other.map(ball => ball.served))
  require is_permutation(one.map(ball => ball.drained), other.map(ball => ball.drained))
  claim one.count(ball => overlaps(ball, from, to)) == other.count(ball => overlaps(ball, from, to))

  drained_balls_were_served(one, from, to)
  drained_balls_were_served(other, from, to)
}

proof fn only_one_overlaps(balls: [Ball], from: Int, to: Int, only: Int) {
  require 0 <= only < balls.size, overlaps(balls[only], from, to)
  claim (balls.count(ball => overlaps(ball, from, to)) == 1)
    == every i, ball in balls { overlaps(ball, from, to) == (i == only) }
}

proof fn one_ball_by_counts(balls: [Ball], from: Int, to: Int) {
  claim has_one_ball(balls, from, to)
    == (from <= to
      and balls.count(ball => overlaps(ball, from, to)) == 1
      and balls_in_play(balls, from) == 1
      and balls_in_play(balls, to) == 1)

  if from > to { return }
  one_ball_at(balls, from, to, from)
  one_ball_at(balls, from, to, to)
  only = balls.find_where(ball => ball.is_in_play(from)) else return
  only_one_overlaps(balls, from, to, only)
  if balls.count(ball => overlaps(ball, from, to)) != 1 {
    prove every i, ball in balls {
      if i != only and overlaps(ball, from, to) {
        not is_alone(balls, only, max(from, ball.served))
      }
    }

    prove not has_one_ball(balls, from, to)
  } else if balls_in_play(balls, to) == 1 {
    prove balls[only].is_in_play(to)
    prove every at in from..=to { is_alone(balls, only, at) }
  }
}
