// The sum that accounts for every closure, in the style of a score display.
import ../rules/sifting { Tally }

pub view Ledger(tally: Tally) {
  <dl class="ledger" aria-label="All closures">
    <Figure label="Raw closures" count={tally.raw}/>
    <Figure class="equals" label="Accepted hits" count={tally.accepted}/>
    <Figure class="plus" label="Set aside" count={tally.set_aside}/>
    <Figure
      class="part is-bounce"
      label="Bounces"
      count={tally.bounces}
      tabindex="0"
      data-tip="The same switch closed again, sooner than a ball could come back."
    />
    <Figure
      class="part is-phantom"
      label="Phantoms"
      count={tally.phantoms}
      tabindex="0"
      data-tip="It closed along with another switch, while there was only one ball."
    />
    <Figure
      class="part is-unclear"
      label="Unclear"
      count={tally.unclear}
      tabindex="0"
      data-tip="It closed along with another switch, but a ball may have been there, as in multiball."
    />
    if tally.by_hand > 0 {
      <Figure
        class="part is-by_hand"
        label="By hand"
        count={tally.by_hand}
        tabindex="0"
        data-tip="It closed during a pause, so it's no evidence of anything."
      />
    }
  </dl>
}

view Figure(label: Str, count: Int, ...div) {
  <div ...><dt>{label}</dt><dd>{count.with_commas()}</dd></div>
}
