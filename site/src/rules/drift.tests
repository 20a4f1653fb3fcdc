import ./gauge { Amount }
import ./plan { Prompt }
import ./toy { after, rail }

fn reading(minute: u8, value: Amount) -> Reading {
  Reading {
    prompt: Prompt { gauge: rail, minute },
    value,
    limits: rail.usual_limits,
    at: after(0s),
  }
}

test "points are spaced by their minutes, and a bad one stretches the scale" {
  plot = Plot([reading(0, 5), reading(5, 5.25), reading(20, 5.75)], rail.usual_limits, 20)
  expect plot.points.map(it => (it.x, it.y, it.is_good))
    == [(4.0, 31.0, true), (28.0, 22.0, true), (100.0, 4.0, false)]
  expect (plot.high_y, plot.low_y) == (22.0, 40.0)
}

test "limits with no room between them are drawn in the middle" {
  expect Plot([reading(0, 5)], Limits { low: 5, high: 5 }, 20).points[0].y == 22.0
}

test "drift is the latest reading less the first" {
  expect drift([reading(0, 5)]) is none
  expect drift([reading(0, 5), reading(5, 5.2), reading(10, 4.9)]) == -0.1
}
