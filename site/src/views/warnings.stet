// Warns where the suspects may not be the whole story.
import ../bench
import ../rules/sifting { Journal, Windows }
import ../rules/warnings { find_repeaters, slow_repeat_window, too_few_lone_hits }

pub view WindowsWarning() {
  if bench.windows == (Windows {}) { return }
  <div class="alert warning">
    <p>
      "The timing windows are changed. If they're too narrow, false closures join the ball's path, "
      "so bad switches go unnoticed and sound ones get the blame. "
      <button class="link" on.click={bench.set_windows(Windows {})}>"Reset the windows"</button>
    </p>
  </div>
}

pub view SlowRepeats(journal: Journal) {
  for it in find_repeaters(journal) {
    <div class="alert warning slow-repeats">
      <p>
        <strong>"{it.switch.number} {it.switch.label}"</strong>
        " has slow repeats: {it.repeats} of its {it.hits} hits came within {slow_repeat_window} ms "
        "of the one before. They may be bounces, so try a wider bounce window in the Method tab."
      </p>
    </div>
  }
}

// `name` says which log it is.
pub view FewLoneHits(name: Str, journal: Journal) {
  counts = too_few_lone_hits(journal) else return

  <div class="alert warning few-lone-hits">
    <p>
      "In {name}, {counts.lone.with_commas()} of {counts.hits.with_noun("hit")} had a lone ball. "
      "Misses and phantoms can go unseen without one, so check its serves and drains."
    </p>
  </div>
}
