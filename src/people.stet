// What coordinators do to other people's accounts. They can demote or disable each other, but
// nobody can change their own, so a coordinator is always left.
//
// Nothing here sets a password or an address, since whoever can do that can sign in as anyone, and
// read what's private to them. People choose their own passwords, by a link that's mailed to them.
import calls { Edit }
import fields
import server/backend { After, Staff, Tx }
import server/members
import server/password_reset
import ./account { UserName }
import ./account_mail
import ./roles
import ./roles { Role }
import ./state { database, State }

// If the role went to whoever joined first, a stranger could take over a new server. If no
// coordinator can sign in, a new ADMIN_EMAIL adds another, who can then disable the old ones.
pub fn add_first_coordinator() {
  members.add_admin_from_env_with(
    "ADMIN_EMAIL",
    "ADMIN_PASSWORD",
    database,
    Role.coordinator.rank,
    (draft, admin) => { draft.state.names.insert(admin.id, "State coordinator") },
  )
}

// Only an officer has a district.
pub data Assignment { role: Role = :officer, district_id: Text? = none }

pub data Person {
  key id: Text,
  name: Text,
  email: Text,
  assignment: Assignment,
  district: Text,
  is_invited: Bool,
  is_disabled: Bool,
  may_change: Bool,
}

pub Person is fields.Fields
pub Assignment is fields.Fields

fn assignment_of(db: State, member: members.Member) -> Assignment {
  Assignment { role: roles.with_rank(member.role), district_id: db.postings.get(member.id) }
}

export query list(staff: Staff) -> List<Person> {
  db = database.state()
  database.members().list().items.map(member => Person {
    id: member.id,
    name: db.name_of(member.id),
    email: member.name,
    assignment: assignment_of(db, member),
    district: db.districts.get(db.postings.get(member.id) else "")?.name else "",
    is_invited: member.invited,
    is_disabled: member.disabled,
    may_change: member.id != staff.id,
  })
}

// Adds a member, and mails them a link. Until they've used it, inviting them again sends a new one.
// Checking the mail settings needs a port, which a transaction can't use. So this returns `After`,
// and Invitation's `save` is the transaction.
export mutation invite(
  _: Staff,
  name: UserName,
  email: Text,
  assignment: Assignment,
) -> After<Invitation, ()> {
  account_mail.check_can_send()
  After(Invitation { name, email, assignment })
}

data Invitation { name: UserName, email: Text, assignment: Assignment }

Invitation is backend.Change {
  fn save(self, staff: Staff, edit db: State, edit tx: Tx) {
    member = password_reset.invite(edit tx, @email, members.as_staff(staff), database)
    _ = save_assignment(staff, edit db, edit tx, member.id, @assignment)
    db.names.put(member.id, @name)
  }
}

// Removes someone who hasn't accepted, which ends their link and frees their address.
export mutation withdraw(staff: Staff, edit db: State, edit tx: Tx, id: Text) {
  members.withdraw_invitation(edit tx, id, members.as_staff(staff), database)
  db.names.remove(id)
  db.postings.remove(id)
}

export mutation assign(
  staff: Staff,
  edit db: State,
  edit tx: Tx,
  id: Text,
  change: Edit<Assignment>,
) -> Assignment {
  member = tx.members.get(id) else fail calls.not_found("That person no longer has an account.")
  if member.disabled {
    fail calls.invalid("Their account is disabled. Enable it first.")
  }

  save_assignment(staff, edit db, edit tx, id, change.over(assignment_of(db, member)))
}

fn save_assignment(
  staff: Staff,
  edit db: State,
  edit tx: Tx,
  id: Str,
  wanted: Assignment,
) -> Assignment {
  members.set_role(edit tx, id, wanted.role.rank, members.as_staff(staff), database)
  if wanted.role is :officer and wanted.district_id is some(district_id) {
    _ = db.district(district_id)
    db.postings.put(id, district_id)
  } else {
    db.postings.remove(id)
  }

  Assignment { role: wanted.role, district_id: db.postings.get(id) }
}

// For someone who has left. They're signed out and can't sign in, and their reports stay. They
// lose their posting, so that the board shows a district that's left with no officer.
export mutation set_disabled(
  staff: Staff,
  edit db: State,
  edit tx: Tx,
  id: Text,
  is_disabled: Bool,
) {
  if is_disabled {
    members.disable(edit tx, id, members.as_staff(staff), database)
    db.postings.remove(id)
  } else {
    members.enable(edit tx, id, members.as_staff(staff), database)
  }
}
