// What the server saves, and the rules that it follows. Rows are held in memory, and each change is
// synced to a log on disk before the reply is sent.
import server/members
import server/private_rows { Private }
import server/saved_state
import server/store
import ../share/ads { Ad }
import ../share/lineup { Placings }
import ./roles { Role }

// A form shows the message that follows each `where`.
pub type UserName = Text
  where not it.is_blank() and it.char_count() <= 100, "Enter a name of up to 100 characters."

pub type Search = Text
  where not it.is_blank() and it.char_count() <= 120, "Enter a search of up to 120 characters."

pub type SeekerNote = Text where it.char_count() <= 500, "Keep the note to 500 characters."

pub type MethodName = Text where it.char_count() <= 40, "Keep the name to 40 characters."

// Nothing here says which method returned an ad. An ad's number is its position in `ads`.
pub data Contest {
  search: Search,
  note: SeekerNote,
  ads: List<Ad>,
  author_id: Text,
  entered_at: Moment,
}

// What reviewers must never see. `placings` has an item for each of the contest's ads.
pub data Rankings { old_name: MethodName, new_name: MethodName, placings: Placings }

// The analysts share all rankings, so this is the owner of each private row.
pub const analysts = "analysts"

pub type State {
  // By user id. Show these to others, and not email addresses.
  pub names: store.Table<Text, UserName> = store.Table(),
  pub contests: store.Table<Text, Contest> = store.Table(),            // by id
  pub rankings: store.Table<Text, Private<Rankings>> = store.Table(),  // by contest id
}

pub State is store.Tables

pub const database = saved_state.Database<State>.new()

// Users sign in with an email address that they've shown is theirs. Their session is in a cookie.
pub const store_options: saved_state.Options = saved_state.Options {
  members: members.Options {
    token_transport: :cookie,
    names: :confirmed_emails,
    // So that an admin who leaves can be removed by another. Any admin can then demote or disable
    // the rest, so say that in your README.
    top_role: Role.admin.rank(),
  },
}

pub State is saved_state.Stored {
  keeps_members = true
  keeps_jobs = true
  staff_role = Role.analyst.rank()  // The lowest rank for an export that takes `Staff`.

  // This runs after every change. If a rule is broken, nothing is saved.
  fn rules(before: State, after: State, edit tx: saved_state.Tx) {
    State { names, contests, rankings } = after
    is_analyst = tx.role >= Role.analyst.rank()

    only_own_name = names.all_changes(before.names, (member_id, _, _) => member_id == tx.user_id)
    tx.guard_rule("only an analyst can set someone else's name", only_own_name or is_analyst)

    is_author = contests.all_new_values(
      before.contests,
      it => it.author_id,
      id => id == tx.user_id and is_analyst,
    )
    kept_authors = tx.keeps_rule("only an analyst enters a contest, in their own name", is_author)
    proved require kept_authors

    is_unedited = contests.all_changes(before.contests, (_, was, now) => was is none or now is none)
      and rankings.all_changes(before.rankings, (_, was, now) => was is none or now is none)
    kept_unedited = tx.keeps_rule("a contest's search, ads and rankings never change", is_unedited)
    proved require kept_unedited
  }

  fn invariants(before: State, after: State, edit checks: saved_state.Checks) {
    State { contests, rankings, .. } = after

    are_paired = contests.all_changes(
      before.contests,
      (id, _, _) => contests.has(id) == rankings.has(id),
    ) and rankings.all_changes(before.rankings, (id, _, _) => contests.has(id) == rankings.has(id))
    kept_paired = checks.keeps_rule("a contest and its rankings come and go together", are_paired)
    proved require kept_paired
  }
}
