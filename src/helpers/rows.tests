// Rows for the tests that build a State by hand, with no server.
import server/private_rows { Private }
import ../../share/lineup { Lineup }
import ../../share/sample_rankings { lettered }
import ../state { Contest, MethodName, Rankings, State, analysts }

pub fn sample_lineup() -> Lineup { lineup.read(lettered("ABCDEFGHIJ"), lettered("KBCDEFGHIA")) }

pub fn rankings_named(old_name: MethodName) -> Private<Rankings> {
  Private(analysts, Rankings { old_name, new_name: "", placings: sample_lineup().placings })
}

pub fn add_contest(edit db: State, id: Str, author_id: Str) {
  db.contests.put(id, contest_by(author_id))
  db.rankings.put(id, rankings_named(""))
  for ad in sample_lineup().ads { db.ad_dates.put(ad.identity(), Moment.epoch()) }
}

pub fn contest_by(author_id: Str) -> Contest {
  Contest {
    search: "nurse",
    note: "",
    ads: sample_lineup().ads,
    author_id,
    entered_at: Moment.epoch(),
    known_since: Moment.epoch(),
  }
}

pub fn hour(number: Int) -> Moment { Moment.epoch() + 1h * number }
