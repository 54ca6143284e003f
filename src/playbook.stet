// The playbook has the duties of each level, and how each is undone.
import calls { Edit, Seen }
import unicode
import server/backend { Staff, Tx, User }
import ./access
import ./roles { Role }
import ./rows { Duty, Revision }
import ./state { State }
import ./typical

pub type Definition = rows.Definition

pub data ListedDuty { key id: Text, definition: Definition, is_retired: Bool, revision: Revision }

fn ListedDuty.new(id: Str, duty: Duty) -> ListedDuty {
  Duty { definition, is_retired, revision } = duty
  ListedDuty { id, definition, is_retired, revision }
}

pub data Playbook { duties: List<ListedDuty>, may_edit: Bool }

export query list(user: User, db: State) -> Playbook {
  claim succeeds == (user.role >= Role.coordinator.rank or db.postings.has(user.id))

  access.check_sees_playbook(db, user)
  Playbook {
    duties: db.duties.all().map(row => ListedDuty(row.key(), row.value())),
    may_edit: access.is_coordinator(user),
  }
}

// The number of districts in which this duty is in place.
export query count_in_place(_: Staff, db: State, id: Text) -> Int {
  db.districts.all().keys().count(district_id => db.measures.has((district_id, id)))
}

export query has_locked_titles(_: Staff, db: State, id: Text) -> Bool { db.has_locked_titles(id) }

export mutation add(_: Staff, edit db: State, edit tx: Tx, definition: Definition) -> Text {
  id = tx.new_id()
  check_title_is_free(db, id, definition.title)
  db.duties.insert(id, Duty { definition })
  id
}

export mutation add_typical(_: Staff, edit db: State, edit tx: Tx) {
  if db.duties.size() > 0 { fail calls.invalid("The playbook already has duties.") }
  for definition in typical.duties { db.duties.insert(tx.new_id(), Duty { definition }) }
}

export mutation update(_: Staff, edit db: State, id: Text, change: Edit<Definition>) -> Definition {
  var duty = db.duty(id)
  wanted = change.over(duty.definition)
  if wanted.titles() != duty.definition.titles() and db.has_locked_titles(id) {
    fail calls.invalid(
      "This may be running in a district, so its title and its wind-down task can't be changed. Nothing was saved. To replace it, add the new duty first, and then retire this one."
    )
  }

  duty.definition = wanted
  duty.revision += 1
  check_title_is_free(db, id, duty.definition.title)
  db.duties.put(id, duty)
  duty.definition
}

export mutation set_retired(_: Staff, edit db: State, seen: Seen<ListedDuty>, is_retired: Bool) {
  // It never acts over a change that the coordinator hasn't seen.
  claim if succeeds {
    (old db).duties.row(seen.value.id)?.revision == seen.value.revision
  }

  id = seen.value.id
  duty = db.duty(id)
  seen.check_unchanged(ListedDuty(id, duty))
  db.duties.put(id, Duty { ..duty, is_retired, revision: duty.revision + 1 })
}

fn check_title_is_free(db: State, own_id: Str, title: Str) {
  wanted = unicode.name_key(title)
  for row in db.duties.all() {
    other = row.value()
    if row.key() == own_id or unicode.name_key(other.definition.title) != wanted { continue }
    if other.is_retired {
      fail calls.invalid("A retired duty has that title. You can restore it.", field: "title")
    }

    fail calls.invalid("Another duty has that title.", field: "title")
  }
}
