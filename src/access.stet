// Who may see and do what. Queries and mutations get their rows from these functions, and don't
// test the caller themselves. Only an analyst or an admin has a `Staff` to pass.
import server/backend { Staff }
import ./state { Contest, State }

// Every contest with its id, newest first.
pub fn contests(db: State, _analyst: Staff) -> List<(Text, Contest)> {
  db.contests.all().reversed().to_list()
}
