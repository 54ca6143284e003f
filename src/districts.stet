// The coordinator's list of districts.
import calls { Edit, Seen }
import unicode
import server/backend { Staff, Tx }
import ./rows { District }
import ./state { State }

pub type DistrictName = rows.DistrictName

pub data NamedDistrict { key id: Text, name: DistrictName }

export query list(_: Staff, db: State) -> List<NamedDistrict> {
  db.districts
    .all_by(it => it.name)
    .map(row => NamedDistrict { id: row.key(), name: row.value().name })
}

// `names` has a name on each line, so that a whole state can be pasted in.
export mutation add(_: Staff, edit db: State, edit tx: Tx, names: Text) {
  lines = names.lines().map(line => Text(unicode.trim(line))).filter(line => not line.is_empty())
  if lines.is_empty() {
    fail calls.invalid("Enter at least one name.", field: "names")
  }

  for line in lines {
    invariant every other: Text {
      identical(db.districts.row(other), (old db).districts.row(other))
        or (not (old db).districts.has(other)
          and db.districts.row(other) is some(added)
          and added.level is :green
          and added.advisory == "")
    }

    name = DistrictName.of(line)
      else fail calls.invalid("Put one name on each line, of up to 40 characters.", field: "names")
    id = tx.new_id()
    check_name_is_free(db, id, name)
    db.districts.insert(id, District { name, since: tx.now })
  }
}

export mutation rename(
  _: Staff,
  edit db: State,
  id: Text,
  change: Edit<DistrictName>,
) -> DistrictName {
  district = db.district(id)
  name = change.over(district.name)
  check_name_is_free(db, id, name)
  db.districts.put(id, District { ..district, name, revision: district.revision + 1 })
  name
}

// This is for a district that was added by mistake.
export mutation remove(_: Staff, edit db: State, seen: Seen<NamedDistrict>) {
  id = seen.value.id
  seen.check_unchanged(NamedDistrict { id, name: db.district(id).name })
  if db.log.count_under(id) > 0
      or db.measures.count_under(id) > 0
      or db.reopenings.count_under(id) > 0 {
    fail calls.invalid("This district has a log to keep, so it can't be removed.")
  }

  if not db.officers_of(id).is_empty() { fail calls.invalid("Post its officers elsewhere first.") }
  db.districts.remove(id)
  db.notices.remove(id)
}

fn check_name_is_free(db: State, own_id: Str, name: Str) {
  if db.districts.find(it => it.name, unicode.name_key(name)) is some((id, _)) and id != own_id {
    fail calls.invalid("There can't be two districts called {name}.")
  }
}
