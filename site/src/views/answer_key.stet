// The faults that were really planted, to hold the detective's findings against.
import widgets/dialog
import ../bench
import ../machine/faults { Fault }

pub view AnswerKey() {
  var is_open = false

  <button class="small ghost" on.click={@is_open = true}>"Answer key"</button>
  if @is_open {
    <dialog.Dialog aria-label="Planted faults" on.close={@is_open = false}>
      <h2>"What's really wrong with machine {bench.machine}"</h2>
      <p class="muted">
        "These faults were planted when the games were invented. The suspects come from the log "
        "alone, where multiball and weak shots hide some of what happened."
      </p>
      <ul class="list answers">
        for fault in bench.session.faults key fault.switch { <Answer fault={fault}/> }
      </ul>
      <footer><button on.click={@is_open = false}>"Close"</button></footer>
    </dialog.Dialog>
  }
}

fn describe(fault: Fault) -> Text {
  share = "about {fault.percent}%"
  match fault.trouble {
    :misses => "misses {share} of balls"
    :misses_when_warm(minute) => "misses {share} of balls from minute {minute}"
    :chatters => "bounces on {share} of hits"
    :fires_with(trigger) => "fires with {share} of {trigger.label} hits"
  }
}

view Answer(fault: Fault) {
  charge = fault.charge()
  happened = bench.session.incidents.count(incident => incident.switch == fault.switch)
  counted = bench.findings.suspect_for(charge)?.sightings.size else 0

  <li>
    <span class="token is-{charge.symptom.name}">"{fault.switch.number}"</span>
    <div>
      "{fault.switch.label} {describe(fault)}."
      <small>
        if bench.serviced.has(fault.switch) {
          "It has been serviced."
        } else {
          "It happened {happened.with_noun("time", "times")}, and the detective counted {counted}."
        }
      </small>
    </div>
  </li>
}
