// The accepted hits that were made while just one ball was in play.
import ./recording { balls_in_play }
import ./sifting { Entry, Journal }
import ./switches { Switch }

pub spec fn is_lone_ball_hit(journal: Journal, entry: Entry, switch: Switch?) -> Bool {
  entry.switch == switch
    and entry.verdict == :accepted
    and balls_in_play(journal.balls, entry.at) == 1
}

pub fn was_hit_by_lone_ball(journal: Journal, entry: Entry) -> Bool {
  claim result == is_lone_ball_hit(journal, entry, entry.switch)

  entry.verdict == :accepted and journal.census.in_play(entry.at) == 1
}

pub fn lone_ball_hits(journal: Journal, switch: Switch?) -> List<Entry> {
  claim result == journal.played.filter(it => is_lone_ball_hit(journal, it, switch))

  journal.played.filter(entry => entry.switch == switch and was_hit_by_lone_ball(journal, entry))
}
