// Chooses which invented machine is on the bench.
import ../bench
import ../machine/games { session_minutes }

pub view MachinePicker() {
  if not bench.is_invented { return }

  <div class="picker">
    <label>
      "Machine"
      <input inputmode="numeric" value={bench.machine} on.change={bench.load_machine(value)}/>
    </label>
    <button on.click={bench.load_next_machine()}>"Next machine"</button>
    <small>"{bench.session.game_count} invented test games in {session_minutes} minutes"</small>
  </div>
}
