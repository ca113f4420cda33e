const balls = [
  Ball { game: 1, served: 100, drained: 500 },
  Ball { game: 1, served: 300, drained: 700 },
  Ball { game: 1, served: 701, drained: 900 },
]

test "a stretch that so much as touches a second ball isn't single-ball play" {
  expect is_single_ball(balls, 100, 299) and is_single_ball(balls, 501, 700)
  expect not is_single_ball(balls, 100, 300)
  expect not is_single_ball(balls, 500, 700)
}

test "nor is one that passes from one ball to the next, or has no ball" {
  expect not is_single_ball(balls, 600, 800)
  expect not is_single_ball(balls, 99, 200)
}

test "nor is one that ends before it begins" {
  expect is_single_ball(balls, 200, 200)
  expect not is_single_ball(balls, 200, 199)
  expect not is_single_ball(balls[..1], 900, 0)
}

test "a stretch with no ball, or one ball after another, doesn't meet multiball" {
  expect meets_multiball(balls, 100, 300) and meets_multiball(balls, 500, 900)
  expect not meets_multiball(balls, 0, 299)
  expect not meets_multiball(balls, 501, 1000)
}

expect [99, 100, 300, 500, 501].map(at => balls_in_play(balls, at)) == [0, 1, 2, 2, 1]
