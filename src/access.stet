// Who may see and do what. An export that's for coordinators alone takes `Staff`. The others ask
// these functions, and don't test the user themselves.
import calls
import server/backend { User }
import server/members { Member }
import server/private_rows { Private, Reader }
import ../share/standing { Action, Standing }
import ./roles
import ./roles { Role }
import ./rows { District }
import ./state { State }

pub fn is_coordinator(user: User) -> Bool { user.role >= Role.coordinator.rank }

pub fn check_sees_playbook(db: State, user: User) {
  if not is_coordinator(user) and not db.postings.has(user.id) {
    fail calls.forbidden("You haven't been posted to a district yet.")
  }
}

// The districts that the caller may open, in the order of their names.
pub fn district_ids(db: State, user: User) -> List<Text> {
  if is_coordinator(user) { return db.districts.all_by(it => it.name).keys() }
  if db.postings.get(user.id) is some(id) { [id] } else { [] }
}

// These two say who may be mailed about a district. Both can sign in, and open its board.
pub fn is_active_coordinator(member: Member) -> Bool {
  not member.invited and not member.disabled and member.role >= Role.coordinator.rank
}

pub fn is_active_officer(db: State, member: Member, district_id: Str) -> Bool {
  not member.invited and not member.disabled and db.postings.get(member.id) == district_id
}

// A district that the caller may look into. Only this module can make one.
pub check Opened {
  pub readonly id: Text,
  pub readonly district: District,
  role: Role,
  reader: Reader,
} where reader.owner == id

pub fn open_district(db: State, user: User, id: Str) -> Opened {
  claim succeeds
    == (db.districts.has(id)
      and (user.role >= Role.coordinator.rank or db.postings.get(user.id) == id))
  claim if succeeds { result.id == id and result.reader.owner == id }
  claim if succeeds { identical(db.districts.row(id), some(result.district)) }
  claim if succeeds { result.may_manage() == (user.role >= Role.coordinator.rank) }

  if not is_coordinator(user) and db.postings.get(user.id) != id {
    fail calls.forbidden("You aren't posted to that district.")
  }

  Opened {
    id,
    district: db.district(id),
    role: roles.with_rank(user.role),
    reader: private_rows.read_as(id),
  }
}

pub fn Opened.may_manage(self) -> Bool { @role is :coordinator }

pub fn Opened.may_acknowledge(self) -> Bool { @role is :officer }

pub fn Opened.check_may_acknowledge(self) {
  if not @may_acknowledge() {
    fail calls.forbidden("Only the district's officers can acknowledge.")
  }
}

pub fn Opened.read<T: Copy + Owned>(self, stored: Private<T>) -> T {
  stored.read(@reader) else panic("a district's rows are saved under its own id")
}

// Returns why the caller may not report `action` of a duty that stands this way, or none if they
// may. The board asks this too, so the page offers only what the server would allow.
pub fn Opened.refusal(self, action: Action, standing: Standing) -> Str? {
  // An officer can always do a task that they've been given, answer a check, and report work.
  claim if @role is :officer
      and (standing, action) is (:missing | :to_check | :not_required, :put_in_place)
        | (:needless, :stand_down)
        | (:to_check, :not_running) {
    result is none
  }

  refusal_for(@role, action, standing)
}

// The first row that matches wins.
table refusal_for(role: Role, action: Action, standing: Standing) -> Str? {
  :coordinator | :reopen       | :in_place     => none
  :coordinator | :reopen       | :needless     => "That's now waiting to be stood down."
  :coordinator | :reopen       | _             => "That's no longer marked as in place."
  :coordinator | _             | _             => "Only the district's officers can report that."
  :officer     | :reopen       | _             => "Only a coordinator can reopen a duty."
  :officer     | :put_in_place | :missing      => none
  :officer     | :put_in_place | :to_check     => none
  :officer     | :put_in_place | :not_required => none
  :officer     | :put_in_place | _             => "That has already been put in place."
  :officer     | :stand_down   | :needless     => none
  :officer     | :stand_down   | :in_place     => "That's required now, so it has to stay in place."
  :officer     | :stand_down   | :missing      => "That isn't in place now, and it's required."
  :officer     | :stand_down   | :to_check     => "That has been reopened. Say if it's running."
  :officer     | :stand_down   | :not_required => "That's no longer in place."
  :officer     | :not_running  | :to_check     => none
  :officer     | :not_running  | :missing      => "That's required now. Put it in place."
  :officer     | :not_running  | _             => "That's no longer waiting to be checked."
  :officer     | :hold_up      | :missing      => none
  :officer     | :hold_up      | :needless     => none
  :officer     | :hold_up      | _             => "That task is no longer open."
}
