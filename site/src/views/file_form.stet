// Explains how a log's file is written.
import widgets/dialog
import ../rules/events { most_events }

const example = "ms,event\n0,serve\n0,11\n1500,17\n2000,31\n6500,12\n6500,drain"
const pause_example = "9000,pause\n12000,42\n15000,resume"

pub view FileForm() {
  var is_open = false

  <button class="small ghost" on.click={@is_open = true}>"How to write a log"</button>
  if @is_open {
    <dialog.Dialog aria-label="How to write a log" on.close={@is_open = false}>
      // The focus starts here, or a short window would open scrolled down to Close.
      <h2 tabindex="-1" autofocus style.outline="none">"How to write a log"</h2>
      <p>
        "A log is a text file, headed " <code>"ms,event"</code> ". Each later line has whole "
        "milliseconds since power-on, a comma, and a switch's number from the playfield, "
        <code>"serve"</code> ", " <code>"drain"</code> ", " <code>"pause"</code> " or "
        <code>"resume"</code> "."
      </p>
      <pre>{example}</pre>
      <ul>
        <li>
          "Times never go down, and stay under 8 hours. Closures at one time keep their order."
        </li>
        <li>
          "There are {most_events.with_commas()} events at most, and at least one is a closure."
        </li>
        <li>
          "A drain ends the ball that's been in play longest, and one that never drains is in play "
          "until the last line. Misses and phantoms only show while just one ball is in play."
        </li>
        <li>
          "Blank lines, spaces around fields, Windows line ends and a byte-order mark are ignored."
        </li>
      </ul>
      <p>
        "Put " <code>"pause"</code> " and " <code>"resume"</code> " around the switches that you "
        "press by hand. Those closures are set aside, and are no evidence."
      </p>
      <pre>{pause_example}</pre>
      <ul>
        <li>
          "The order of the lines decides what's in a pause, even at one time. One that's never "
          "resumed lasts to the end of the log."
        </li>
        <li>"A pause during a pause is refused, and so is a resume outside one."</li>
        <li>"Serves and drains in a pause count as usual. No miss is counted across a pause."</li>
      </ul>
      <p class="muted">
        "Loading a log drops any earlier log and retest. To check a repair, play again and load "
        "that as a retest. Your logs stay in this browser."
      </p>
      <footer><button on.click={@is_open = false}>"Close"</button></footer>
    </dialog.Dialog>
  }
}
