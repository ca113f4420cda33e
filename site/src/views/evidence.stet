// The sequences that support a suspect, a few at a time.
import extra/data_table/pagination { Pagination }
import ../bench
import ../rules/sequences { Sequence, sequence_of }
import ../rules/suspects { Sighting }
import ./wording { clock }

const page_size = 3

pub view Evidence(sightings: [Sighting]) {
  var page = 1

  shown = sightings[(@page - 1) * page_size..min(@page * page_size, sightings.size)]

  <ol class="sequences" aria-label="Supporting sequences">
    for sighting in shown key sighting.first {
      <Row sequence={sequence_of(bench.findings, sighting)}/>
    }
  </ol>
  if sightings.size > page_size {
    <Pagination
      class="pages"
      label="Pages of sequences"
      page={@page}
      page_count={sightings.size.ceil_div(page_size)}
      on.change={@page = value}
    />
  }
}

view Row(sequence: Sequence) {
  <li class="sequence">
    <div class="chain">
      <time>{clock(sequence.at)}</time>
      <span class="tokens">
        for i, step in sequence.steps key i {
          <span class="token is-{step.mark.name}">"{step.switch.number}"</span>
        }
        if sequence.is_multiball { <small>"in multiball"</small> }
      </span>
    </div>
  </li>
}
