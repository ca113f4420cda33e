// The list of suspects. Those of the selected switch are open, and show their evidence.
import icons { Icon }
import widgets/toasts
import ../bench
import ../rules/causes { Cause, likely_cause }
import ../rules/suspects { Suspect }
import ../rules/switches { Switch }
import ./answer_key { AnswerKey }
import ./evidence { Evidence }
import ./warnings { FewLoneHits, SlowRepeats, WindowsWarning }

pub view SuspectList() {
  <section class="suspects" aria-labelledby="suspects-title" tabindex="-1">
    <header>
      <h2 id="suspects-title">"Suspects"</h2>
      if bench.is_invented { <AnswerKey/> }
    </header>
    <WindowsWarning/>
    <FewLoneHits name="this log" journal={bench.findings.journal}/>
    <SlowRepeats journal={bench.findings.journal}/>
    if bench.is_invented and bench.findings.is_all_clear() {
      <p class="alert success">
        "Case closed. No switch shows a pattern of trouble in these games."
      </p>
    }
    for suspect in bench.findings.suspects key suspect.charge { <Card suspect={suspect}/> }
    if bench.is_invented {
      for switch in bench.serviced { <Serviced switch={switch}/> }
    } else {
      if bench.findings.suspects.is_empty() {
        <p class="muted">"No miss, bounce or phantom was found in this log."</p>
      }
      <NeverClosed/>
    }
  </section>
}

view NeverClosed() {
  live silent = bench.findings.journal.never_closed()
  live pressed = bench.findings.journal.only_by_hand()

  <div class="panel never-closed">
    if @silent.is_empty() {
      <h3>"Every switch has closed"</h3>
    } else {
      <h3>"{@silent.size.with_noun("switch", "switches")} never closed"</h3>
      <p class="muted">
        "A dead target shows no other way. Try each of these by hand."
        if not @pressed.is_empty() { " One that answers a finger may still not answer a ball." }
      </p>
      <ul>
        for switch in @silent {
          <li class="is-sound">
            <span class="token">"{switch.number}"</span>
            " {switch.label}"
            if @pressed.has(switch) { " " <small class="is-by_hand">"only by hand"</small> }
          </li>
        }
      </ul>
    }
  </div>
}

view Serviced(switch: Switch) {
  <p class="serviced">
    <Icon name={icons.wrench}/>
    <span>"{switch.label} was serviced"</span>
    <button
      class="small ghost"
      aria-label="Undo the service of {switch.label}"
      on.click={bench.undo_service(switch)}
    >
      "Undo"
    </button>
  </p>
}

fn service(switch: Switch) {
  bench.service(switch)
  toasts.show("Serviced {switch.label}, and ran the same games again.", kind: :success)
}

fn summary(suspect: Suspect) -> Text {
  share = "{suspect.sightings.size} of {suspect.chances}"
  match suspect.charge.symptom {
    :miss => "Missed {share} known crossings"
    :bounce => "Bounced on {share} hits"
    :phantom => "Fired with {suspect.charge.partner?.label else "another switch"} on {share} hits"
  }
}

fn advice(cause: Cause, switch: Switch) -> Text {
  part = switch.kind.label
  match cause {
    :chance =>
      "That's too seldom to call a fault. A sound switch can slip, or meet two balls at once."
    :heat(minute) => "No miss is seen until minute {minute}, so heat is likely. Look for a cracked solder joint at the {part}."
    :maybe_heat(minute) => "{advice(:adjustment, switch)} Heat may be the cause, from minute {minute}, as only one miss is seen before that."
    :adjustment =>
      "The ball can get past without closing it. Check the travel and gap of the {part}."
    :worn_contacts =>
      "One ball counts several times. Clean the contacts of the {part}, and reset their gap."
    :vibration => "The kick of that coil probably shakes it closed. Widen the gap of the {part}."
    :shared_row =>
      "The two share row {switch.row()} of the matrix. Look for a short between their columns."
    :stray_wire => "No coil or matrix row explains that. Look for a pinched wire between the two."
  }
}

view Card(suspect: Suspect) {
  live is_open = bench.selected == suspect.charge.switch

  (switch, symptom) = (suspect.charge.switch, suspect.charge.symptom)

  <article
    class="panel suspect is-{symptom.name}"
    class.open={@is_open}
    class.stray={not suspect.is_pattern()}
  >
    <button class="plain heading" aria-expanded={@is_open} on.click={bench.select(switch)}>
      <span class="token">"{switch.number}"</span>
      <strong>{switch.label}</strong>
      <span class="symptom">
        if suspect.is_pattern() { {symptom.label} } else { "Maybe chance" }
      </span>
      <span class="summary">{summary(suspect)}</span>
    </button>
    if @is_open {
      <div class="details">
        <p class="advice">
          {advice(likely_cause(bench.findings.journal, suspect), switch)}
          if symptom == :bounce {
            " Its longest burst had {suspect.longest_burst.with_noun("bounce")}."
          }
        </p>
        <Evidence key={suspect.sightings} sightings={suspect.sightings}/>
        if bench.is_invented and not bench.serviced.has(switch) {
          <button class="primary" on.click={service(switch)}>
            <Icon name={icons.wrench}/>"Service it and retest"
          </button>
        }
      </div>
    }
  </article>
}
