// What analysts do with contests.
import fields
import server/backend { Staff }
import ./access
import ./account
import ./state { State }

pub data Summary { key id: Text, search: Text, author: Text, entered_at: Moment }

pub Summary is fields.Fields

export query list(analyst: Staff, db: State) -> List<Summary> {
  access.contests(db, analyst).map(((id, contest)) => Summary {
    id,
    search: contest.search,
    author: account.name_of(db, contest.author_id),
    entered_at: contest.entered_at,
  })
}
