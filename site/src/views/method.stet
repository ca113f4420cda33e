// Explains how the log is judged, and lets the restorer try other timing windows.
import ../bench
import ../rules/sifting { Windows, widest_windows }

pub view Method() {
  <div class="method">
    <h3 class="is-bounce">"1. Bounces are set aside"</h3>
    <p>"A switch that closes again within this window can't have met the same ball twice."</p>
    <WindowSlider
      label="Bounce window"
      most={widest_windows.bounce}
      milliseconds={bench.windows.bounce}
      on.change={bench.set_windows(Windows { ..bench.windows, bounce: value })}
    />
    <h3 class="is-phantom">"2. So are phantoms"</h3>
    <p>
      "One ball can't be in two places, so if two switches close within this window, the later "
      "is a phantom. In multiball it could be a second ball, so it's set aside as unclear."
    </p>
    <WindowSlider
      label="Phantom window"
      most={widest_windows.phantom}
      milliseconds={bench.windows.phantom}
      on.change={bench.set_windows(Windows { ..bench.windows, phantom: value })}
    />
    <h3 class="is-miss">"3. What's left is the ball's path"</h3>
    <p>
      "A switch has missed only if every route from one accepted hit to the next crosses it, and "
      "it didn't close in between. A ball that leaves the left ramp has been over its top, but one "
      "that only entered may have rolled back. Two hits in a row on one switch never show a miss."
    </p>
    <p>
      "Nothing counts as a miss if a second ball was in play at any moment between the two "
      "hits, or if the log was paused. So a bad switch usually misses more balls than can be shown."
    </p>
  </div>
}

view WindowSlider(label: Str, most: Int, milliseconds: Int, on.change: Int) {
  <label>
    <span>{label}</span>
    <input
      type="range"
      aria-label={label}
      min="0"
      max={most}
      value={milliseconds}
      on.input={on.change(value)}
    />
    <output>"{milliseconds} ms"</output>
  </label>
}
