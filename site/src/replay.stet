// The sequence that's being played back on the playfield, in slow motion.
import ./bench
import ./rules/sequences { Sequence }

const milliseconds_per_step = 1000.0

pub var showing: Sequence? = none

// How many steps the ball has taken.
pub var progress = 0.0

pub action play(sequence: Sequence) {
  restart if running

  @showing = sequence
  @progress = 0.0
  end = F64(sequence.steps.size - 1)
  started = await Window.next_frame()
  while @progress < end {
    now = await Window.next_frame()
    @progress = min((now - started) / milliseconds_per_step, end)
  }
}

pub fn close() {
  play.stop()
  @showing = none
}

// A replay is evidence about one switch in one log, so it mustn't outlast either.
task close_when_stale {
  restart on bench.selected, bench.findings

  close()
}
