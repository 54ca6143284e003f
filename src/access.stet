// Who may see and do what. An export that's for coordinators alone takes `Staff`. The others ask
// these functions, and don't test the user themselves.
import calls
import server/backend { User }
import server/private_rows { Private, Reader }
import ./roles { Role }
import ./rows { District }
import ./state { State }

pub fn is_coordinator(user: User) -> Bool { user.role >= Role.coordinator.rank }

pub fn check_sees_playbook(db: State, user: User) {
  if not is_coordinator(user) and not db.postings.has(user.id) {
    fail calls.forbidden("You haven't been posted to a district yet.")
  }
}

// A district that the caller may look into. Only this module can make one.
pub check Opened { pub readonly id: Text, pub readonly district: District, reader: Reader }

pub fn open_district(db: State, user: User, id: Str) -> Opened {
  claim succeeds
    == (db.districts.has(id)
      and (user.role >= Role.coordinator.rank or db.postings.get(user.id) == id))
  claim if succeeds { result.id == id and result.reader.owner == id }

  if not is_coordinator(user) and db.postings.get(user.id) != id {
    fail calls.forbidden("You aren't posted to that district.")
  }

  Opened { id, district: db.district(id), reader: private_rows.read_as(id) }
}

pub fn Opened.read<T: Copy + Owned>(self, stored: Private<T>) -> T {
  stored.read(@reader) else panic("a district's rows are saved under its own id")
}
