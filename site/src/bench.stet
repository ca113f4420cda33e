// The machine that's on the bench, and what the restorer is looking at.
import ./machine/session { run_session }
import ./rules/sifting { Windows, sift }
import ./rules/suspects { investigate }
import ./rules/switches { Switch }

pub live session = run_session(1, [])
pub live findings = investigate(sift(@session.recording, Windows {}))

pub var selected = @findings.suspects.first()?.charge.switch else Switch.left_ramp_top

pub fn select(switch: Switch) { @selected = switch }
