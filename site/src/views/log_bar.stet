// Saves the log that's on the bench.
import browser
import icons { Icon }
import ../bench
import ../rules/events { events_of }
import ../rules/log_file { write_log }

fn save() {
  text = write_log(events_of(bench.session.recording))
  Files.download(File([text], "machine-{bench.machine}.csv"))
}

pub view LogBar() {
  <div class="log-bar">
    <button class="small" on.click={save()}><Icon name={icons.download}/>"Save this log"</button>
  </div>
}
