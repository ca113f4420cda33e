// How a ball is drawn moving through a sequence. The log has only the switches, so the line that a
// loose ball takes between them is a sketch.
import ../rules/paths { is_guided }
import ../rules/sequences { Step }
import ../rules/switches { Switch }
import ./layout { Curve, Point, guide, line, place }

const left_flipper = Point(150, 706)
const right_flipper = Point(222, 706)

// A loose ball has to be flipped to climb further than this.
const highest_rebound = 80.0

fn trip(from: Switch, to: Switch) -> List<Curve> {
  if is_guided(from, to) { return [guide(from, to)] }
  (start, end) = (place(from), place(to))
  is_shot = to.kind == :target or to is :left_ramp_entry | :right_ramp_entry | :orbit_entry | :scoop
  if not is_shot and start.y - end.y <= highest_rebound { return [line(start, end)] }
  flipper = if end.x < right_flipper.x { right_flipper } else { left_flipper }
  [line(start, flipper), line(flipper, end)]
}

// The curves that bring the ball to each step. It stays where it is for a closure that it didn't
// make.
pub fn legs_of(steps: [Step]) -> List<List<Curve>> {
  var legs = List<List<Curve>>(), here = steps[0].switch
  for i, step in steps {
    if i > 0 and step.mark is :accepted | :miss {
      legs.push(trip(here, step.switch))
      here = step.switch
    } else {
      legs.push([line(place(here), place(here))])
    }
  }

  legs
}

// `progress` counts steps, so at 1.5 the ball is halfway from step 1 to step 2.
pub fn ball_at(legs: [List<Curve>], progress: F64) -> Point {
  step = progress.ceil().to_int_clamped(0, legs.size - 1)
  curves = legs[step]
  along = (progress - F64(step - 1)) * F64(curves.size)
  piece = along.floor().to_int_clamped(0, curves.size - 1)
  curves[piece].at(along - F64(piece))
}

test "the ball goes through a missed switch, and never to a phantom" {
  legs = legs_of([
    Step { switch: :left_sling, mark: :accepted },
    Step { switch: :lane_a, mark: :phantom },
    Step { switch: :scoop, mark: :miss },
    Step { switch: :popper, mark: :accepted },
  ])
  expect [0.0, 1.0, 1.5, 2.0, 3.0].map(progress => ball_at(legs, progress))
    == [place(:left_sling), place(:left_sling), right_flipper, place(:scoop), place(:popper)]
}
