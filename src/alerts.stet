// Raising and lowering districts' levels. The tasks follow by themselves (task_upkeep.stet).
import calls { Seen }
import fields
import server/backend { Staff, Tx }
import ../share/levels { Level }
import ./rows { District, Note }
import ./state { State }

// `since` tells a level from the same one that has been left and come back to.
pub data Alert { key district_id: Text, name: Text, level: Level, since: Moment, advisory: Text }

pub Alert is fields.Fields

pub fn Alert.new(district_id: Str, district: District) -> Alert {
  District { name, level, since, advisory } = district
  Alert { district_id, name, level, since, advisory }
}

export mutation set_level(
  _: Staff,
  edit db: State,
  edit tx: Tx,
  seen: Seen<List<Alert>>,
  level: Level,
  advisory: Note,
) {
  ids = seen.value.map(alert => alert.district_id)
  seen.check_unchanged(ids.map(id => Alert(id, db.district(id))))
  for id in ids {
    was = db.district(id)
    if was.level == level and was.advisory == advisory { continue }
    since: Moment = if was.level == level { was.since } else { tx.now }
    db.districts.put(id, District { ..was, level, since, advisory })
    db.write_log(edit tx, id, :level_set(was: was.level, now: level), advisory)
  }
}
