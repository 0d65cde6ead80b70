// What admins do to other people's accounts, which analysts can only list. Admins can also demote
// or disable each other. Nobody can change their own account, so an admin is always left.
//
// Nothing here sets a password or an address, since whoever can do that can sign in as anyone, and
// read what's private to them. People choose their own passwords, by a link that's mailed to them.
import fields
import server/backend { After, Staff, Tx }
import server/members
import server/password_reset
import ./access
import ./account
import ./account { UserName }
import ./account_mail
import ./roles
import ./roles { Role }
import ./state { database, State }

// If the role went to whoever joined first, a stranger could take over a new server. If no admin
// can sign in, a new ADMIN_EMAIL adds another, who can then disable the old ones.
pub fn add_first_admin() {
  members.add_admin_from_env_with(
    "ADMIN_EMAIL",
    "ADMIN_PASSWORD",
    database,
    Role.admin.rank(),
    (draft, admin) => { draft.state.names.insert(admin.id, "Admin") },
  )
}

pub data Person {
  key id: Text,
  name: Text,
  email: Text,
  role: Role,
  is_invited: Bool,
  is_disabled: Bool,
  may_change: Bool,
}

pub Person is fields.Fields

export query list(staff: Staff) -> List<Person> {
  database.members().list().items.map(member => Person {
    id: member.id,
    name: account.name_of(database.state(), member.id),
    email: member.name,
    role: roles.with_rank(member.role),
    is_invited: member.invited,
    is_disabled: member.disabled,
    may_change: staff.role >= Role.admin.rank() and member.id != staff.id,
  })
}

// Adds a member, and mails them a link. Until they've used it, inviting them again sends a new one.
// Checking the mail settings needs a port, which a transaction can't use. So this returns `After`,
// and Invitation's `save` is the transaction.
export mutation invite(_: Staff, name: UserName, email: Text, role: Role) -> After<Invitation, ()> {
  account_mail.check_can_send()
  After(Invitation { name, email, role })
}

data Invitation { name: UserName, email: Text, role: Role }

Invitation is backend.Change {
  fn save(self, staff: Staff, edit db: State, edit tx: Tx) {
    id = send_invitation(staff, edit db, edit tx, @email)
    give_role(staff, edit db, edit tx, id, @role)
    db.names.put(id, @name)
  }
}

// Returns the invited member's id. main.stet makes this the only way to invite someone.
fn send_invitation(staff: Staff, edit db: State, edit tx: Tx, email: Str) -> Text {
  claim if succeeds { db.inviters.row(result) == (old tx).user_id }

  member = password_reset.invite(edit tx, email, access.over_accounts(staff), database)
  db.inviters.put(member.id, tx.user_id)
  member.id
}

// Removes someone who hasn't accepted, which ends their link and frees their address.
export mutation withdraw(staff: Staff, edit db: State, edit tx: Tx, id: Text) {
  remove_invitee(staff, edit db, edit tx, id)
}

fn remove_invitee(staff: Staff, edit db: State, edit tx: Tx, id: Str) {
  members.withdraw_invitation(edit tx, id, access.over_accounts(staff), database)
  db.names.remove(id)
  db.given_roles.remove(id)
  db.inviters.remove(id)
}

// An admin who has lost their access could otherwise get it back, by a link to another address.
fn withdraw_sent_by(staff: Staff, edit db: State, edit tx: Tx, sender_id: Str) {
  claim fails or every id: Text {
    is_open = (old db).inviters.row(id) == sender_id and (old tx).members.get(id)?.invited == true
    is_open == (members.withdraw_invitation(id: id) returned _)
  }

  open_ids = db.inviters.all().keys().filter(id => {
    db.inviters.get(id) == sender_id and tx.members.get(id)?.invited == true
  })

  for done, open_id in open_ids {
    invariant every id: Text {
      open_ids[..done].has(id) == (members.withdraw_invitation(id: id) returned _)
    }

    remove_invitee(staff, edit db, edit tx, open_id)
  }
}

export mutation set_role(staff: Staff, edit db: State, edit tx: Tx, id: Text, role: Role) {
  give_role(staff, edit db, edit tx, id, role)
}

// main.stet makes this the only way to change a role, since `State.rules` can't see the old one.
fn give_role(staff: Staff, edit db: State, edit tx: Tx, id: Str, role: Role) {
  spec now = (old tx).now
  claim before members.set_role(_, member_id, rank, _, _) {
    member_id == id and rank == role.rank()
  }

  claim if succeeds { db.given_roles.row(id) == role }
  claim if succeeds and role is not :admin { withdraw_sent_by(sender_id: id) returned _ }

  // Whoever loses sight of the rankings is recorded in the same change. Nothing that's been entered
  // is new to them, whatever the clock says.
  claim if succeeds and role is :reviewer and (old tx).members.get(id) is some(member) {
    member.role < Role.analyst.rank()
      or (db.analyst_until.row(id) is some(until) and until >= now and db.is_all_dated_by(until))
  }

  // While the clock is right, that's dated now, so they can judge whatever is new from then on.
  claim if (old db).is_all_dated_by(now) and ((old db).analyst_until.row(id) else now) <= now {
    db.analyst_until.row(id) == (old db).analyst_until.row(id) or db.analyst_until.row(id) == now
  }

  was_analyst = (tx.members.get(id)?.role else 0) >= Role.analyst.rank()
  if was_analyst and role is :reviewer {
    earliest = max(tx.now, db.analyst_until.get(id) else tx.now)
    db.analyst_until.put(id, db.latest_date(earliest))
  }

  members.set_role(edit tx, id, role.rank(), access.over_accounts(staff), database)
  if role is not :admin { withdraw_sent_by(staff, edit db, edit tx, id) }
  db.given_roles.put(id, role)
}

// For someone who has left. They're signed out and can't sign in, and their rows stay.
export mutation set_disabled(
  staff: Staff,
  edit db: State,
  edit tx: Tx,
  id: Text,
  is_disabled: Bool,
) {
  claim if succeeds and is_disabled { withdraw_sent_by(sender_id: id) returned _ }

  if is_disabled {
    members.disable(edit tx, id, access.over_accounts(staff), database)
    withdraw_sent_by(staff, edit db, edit tx, id)
  } else {
    members.enable(edit tx, id, access.over_accounts(staff), database)
  }
}
