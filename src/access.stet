// Who may see and do what. Queries and mutations get their rows from these functions, and don't
// test the caller themselves. Only an analyst or an admin has a `Staff` to pass.
import server/backend { Staff }
import server/private_rows
import ./state { Contest, Rankings, State }

// Every contest with its id, newest first.
pub fn contests(db: State, _analyst: Staff) -> List<(Text, Contest)> {
  db.contests.all().reversed().to_list()
}

pub fn rankings(db: State, _analyst: Staff, contest_id: Str) -> Rankings {
  stored = db.rankings.get(contest_id) else panic("every contest has rankings")
  stored.read(private_rows.read_as(state.analysts)) else panic("the analysts own all rankings")
}
