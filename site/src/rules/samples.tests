// Helpers for writing small recordings by hand.
import ./recording { Ball, Closure, Recording }
import ./sifting { Journal, Windows, sift }
import ./switches { Switch }

pub const one_ball = [(0, 10_000_000)]

// Each ball is given as the times when it was served and drained.
pub fn recorded(closures: [(Int, Switch)], balls: [(Int, Int)]) -> Recording {
  Recording {
    closures: closures
      .map(((at, switch)) => Closure { at, switch })
      .sorted_by(closure => closure.at),
    balls: balls.map(((served, drained)) => Ball { game: 1, served, drained }),
  }
}

pub fn journal_of(closures: [(Int, Switch)], balls: [(Int, Int)]) -> Journal {
  sift(recorded(closures, balls), Windows {})
}
