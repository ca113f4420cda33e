// Draws a replay over the playfield.
import ../machine/flight { ball_at, legs_of }
import ../machine/layout { place }
import ../replay
import ../rules/sequences { Step }

// This goes under the lamps, so that their numbers can still be read.
pub view Trail(steps: [Step]) {
  live legs = legs_of(steps)

  <g class="replay" aria-hidden="true">
    for i, step in steps key i {
      is_reached = replay.progress >= F64(i)
      at = place(step.switch)
      <path
        class="trail"
        class.reached={is_reached}
        d={@legs[i].map(curve => curve.svg()).join(" ")}
      />
      if is_reached {
        <circle class="flash is-{step.mark.name}" cx={at.x} cy={at.y} r="27"/>
      }
    }
  </g>
}

pub view Pinball(steps: [Step]) {
  live legs = legs_of(steps)

  at = ball_at(@legs, replay.progress)

  <g class="replay pinball" aria-hidden="true" transform="translate({at.x} {at.y})">
    <circle class="steel" r="10"/>
    <circle fill="white" cx="-3" cy="-3" r="3.5"/>
  </g>
}
