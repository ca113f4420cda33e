import ./census { Census }

const balls = [
  Ball { served: 100, drained: 500 },
  Ball { served: 300, drained: 700 },
  Ball { served: 701, drained: 900 },
]

test "a stretch that so much as touches a second ball isn't single-ball play" {
  expect Census(balls).is_single_ball(100, 299) and Census(balls).is_single_ball(501, 700)
  expect not Census(balls).is_single_ball(100, 300)
  expect not Census(balls).is_single_ball(500, 700)
}

test "nor is one that passes from one ball to the next, or has no ball" {
  expect not Census(balls).is_single_ball(600, 800)
  expect not Census(balls).is_single_ball(99, 200)
}

test "nor is one that ends before it begins" {
  expect Census(balls).is_single_ball(200, 200)
  expect not Census(balls).is_single_ball(200, 199)
  expect not Census(balls[..1]).is_single_ball(900, 0)
}

test "a stretch with no ball, or one ball after another, doesn't meet multiball" {
  expect meets_multiball(balls, 100, 300) and meets_multiball(balls, 500, 900)
  expect not meets_multiball(balls, 0, 299)
  expect not meets_multiball(balls, 501, 1000)
}

expect [99, 100, 300, 500, 501].map(at => balls_in_play(balls, at)) == [0, 1, 2, 2, 1]
