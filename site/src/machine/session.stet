// Plays a machine's test games through its faulty switches, to get the log that a restorer would.
import random { Rng }
import ../rules/recording { Closure, Recording }
import ../rules/switches { Switch }
import ./faults { Fault, plant_faults }
import ./games { Games, play_games }

// Even a sound contact bounces once in a long while.
const stray_bounce_chance = 0.0005
const stray_bounce_gap = 9

// `incidents` has an item for each time that a fault showed, with the faulty switch.
pub data Session {
  game_count: Int,
  recording: Recording,
  faults: List<Fault>,
  incidents: List<Closure>,
}

// The machine's number decides its faults and its games. Each switch has its own random numbers, so
// servicing one changes nothing in the log but what its fault did.
pub fn run_session(machine: Int, serviced: [Switch]) -> Session {
  var rng = random.new(machine)
  faults = plant_faults(edit rng)
  games = play_games(edit rng)
  log_games(edit rng, machine, games, faults, serviced)
}

fn log_games(
  edit rng: Rng,
  machine: Int,
  games: Games,
  faults: [Fault],
  serviced: [Switch],
) -> Session {
  active = faults.filter(fault => not serviced.has(fault.switch))

  var luck = Switch.all.map(switch => random.stream(machine, switch.number))
  var closures = List<Closure>(), incidents = List<Closure>()
  for crossing in games.recording.closures {
    edit own = luck[Int(crossing.switch)]
    if active.first_where(it => it.can_show(crossing)) is some(fault)
        and own.below(100) < fault.percent {
      closures.append(fault.distort(edit own, crossing))
      incidents.push(Closure { at: crossing.at, switch: fault.switch })
    } else {
      closures.push(crossing)
    }

    if rng.chance(stray_bounce_chance) and may_stray(crossing.switch, faults, serviced) {
      closures.push(Closure { at: crossing.at + stray_bounce_gap, switch: crossing.switch })
    }
  }

  // The last ball's bounces may come too late to be logged.
  closures.retain(closure => closure.at <= games.recording.end)
  closures.sort_by(closure => closure.at)
  recording = Recording { ..games.recording, closures }
  Session { game_count: games.count, recording, faults, incidents }
}

fn may_stray(switch: Switch, faults: [Fault], serviced: [Switch]) -> Bool {
  switch.kind != :opto and not serviced.has(switch) and faults.all(fault => fault.switch != switch)
}
