// The coordinator's list of districts.
import calls
import unicode
import server/backend { Staff, Tx }
import ./rows { District, DistrictName }
import ./state { State }

pub data NamedDistrict { key id: Text, name: DistrictName }

export query list(_: Staff, db: State) -> List<NamedDistrict> {
  db.districts
    .all_by(it => it.name)
    .map(row => NamedDistrict { id: row.key(), name: row.value().name })
}

// `names` has a name on each line, so that a whole state can be pasted in.
export mutation add(_: Staff, edit db: State, edit tx: Tx, names: Text) {
  lines = names.lines().map(line => Text(unicode.trim(line))).filter(line => not line.is_empty())
  if lines.is_empty() {
    fail calls.invalid("Enter at least one name.", field: "names")
  }

  for line in lines {
    name = DistrictName.of(line)
      else fail calls.invalid("Put one name on each line, of up to 40 characters.", field: "names")
    if db.districts.find(it => it.name, unicode.name_key(name)) is not none {
      fail calls.invalid("There can't be two districts called {name}.", field: "names")
    }

    db.districts.insert(tx.new_id(), District { name, since: tx.now })
  }
}
