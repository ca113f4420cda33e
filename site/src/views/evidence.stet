// The sequences that support a suspect, a few at a time.
import icons { Icon }
import extra/data_table/pagination { Pagination }
import ../bench
import ../replay
import ../rules/clues { Sighting }
import ../rules/sequences { Sequence, Step, sequence_of }
import ./wording { clock, lapse }

const page_size = 3

// A real switch can chatter for minutes on end, and that's one sequence of thousands of steps.
const steps_at_a_time = 50

pub view Evidence(sightings: [Sighting]) {
  var page = 1

  shown = sightings[(@page - 1) * page_size..min(@page * page_size, sightings.size)]

  <ol class="sequences" aria-label="Supporting sequences">
    for sighting in shown key sighting.first {
      <Row whole={sequence_of(bench.findings, sighting)}/>
    }
  </ol>
  if sightings.size > page_size {
    <Pagination
      class="pages"
      label="Pages of sequences"
      page={@page}
      page_count={sightings.size.ceil_div(page_size)}
      on.change={@page = value}
    />
  }
}

fn narrate(step: Step) -> Text {
  later = step.gap.map(gap => " {lapse(gap)} later") else ""
  match step.mark {
    :accepted => "hit{later}"
    :miss => "stayed silent"
    :bounce => "bounced{later}"
    :phantom | :unclear | :by_hand => "fired{later}"
  }
}

view Row(whole: Sequence) {
  var most_steps = steps_at_a_time
  live opened = Sequence { ..whole, steps: whole.steps[..min(@most_steps, whole.steps.size)] }
  live is_showing = replay.showing == @opened

  fn watch() {
    replay.play(@opened)
    Window.scroll_into_view("playfield")
  }

  sequence = @opened
  left = whole.steps.size - sequence.steps.size

  <li class="sequence">
    <button class="plain chain" aria-label="Replay {clock(sequence.at)}" on.click={watch()}>
      <time>{clock(sequence.at)}</time>
      <span class="tokens">
        for i, step in sequence.steps key i {
          <span class="token is-{step.mark.name}">"{step.switch.number}"</span>
        }
        if sequence.is_multiball { <small>"in multiball"</small> }
      </span>
      <span class="cue"><Icon name={icons.play}/>"Replay"</span>
    </button>
    if @is_showing {
      <ol class="story">
        for i, step in sequence.steps key i {
          <li class="is-{step.mark.name}" class.reached={replay.progress >= F64(i)}>
            "{step.switch.label} " <span>{narrate(step)}</span>
          </li>
        }
      </ol>
    } else {
      <p class="names">
        for i, step in sequence.steps key i {
          if i > 0 { " → " }
          <span class="is-{step.mark.name}">{step.switch.label}</span>
        }
      </p>
    }
    if left > 0 {
      <button class="link more" on.click={@most_steps += steps_at_a_time}>
        "and {left.with_noun("more step", "more steps")}"
      </button>
    }
  </li>
}
