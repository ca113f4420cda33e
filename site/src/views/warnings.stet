// Warns where the suspects may not be the whole story.
import ../rules/sifting { Journal }
import ../rules/warnings { find_repeaters, slow_repeat_window, too_few_lone_hits }

pub view SlowRepeats(journal: Journal) {
  for it in find_repeaters(journal) {
    <div class="alert warning slow-repeats">
      <p>
        <strong>"{it.switch.number} {it.switch.label}"</strong>
        " has slow repeats: {it.repeats} of its {it.hits} hits came within {slow_repeat_window} ms "
        "of the one before. They may be bounces, so try a wider bounce window in the Method tab."
      </p>
    </div>
  }
}

// `name` says which log it is.
pub view FewLoneHits(name: Str, journal: Journal) {
  counts = too_few_lone_hits(journal) else return

  <div class="alert warning few-lone-hits">
    <p>
      "In {name}, {counts.lone.with_commas()} of {counts.hits.with_noun("hit")} had a lone ball. "
      "Misses and phantoms can go unseen without one, so check its serves and drains."
    </p>
  </div>
}
