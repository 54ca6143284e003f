// Raising and lowering districts' levels. The tasks follow by themselves (task_upkeep.stet).
import calls { Seen }
import fields
import server/backend { Staff, Tx }
import server/private_rows { Private }
import ../share/levels { Level }
import ./rows { District, DistrictName, Entry, Note, Revision, Slot }
import ./state { State }

pub data Alert {
  key district_id: Text,
  name: DistrictName,
  level: Level,
  since: Moment,
  advisory: Text,
  revision: Revision,
}

pub Alert is fields.Fields

pub fn Alert.new(district_id: Str, district: District) -> Alert {
  District { name, level, since, advisory, revision } = district
  Alert { district_id, name, level, since, advisory, revision }
}

export mutation set_level(
  _: Staff,
  edit db: State,
  edit tx: Tx,
  seen: Seen<List<Alert>>,
  level: Level,
  advisory: Note,
) {
  // It's refused only if one of the districts has changed since it was seen.
  claim succeeds == every alert in seen.value {
    (old db).districts.row(alert.district_id) is some(district)
      and alert == Alert(alert.district_id, district)
  }

  // It never acts over a change that the coordinator hasn't seen.
  claim if succeeds {
    every alert in seen.value {
      (old db).districts.row(alert.district_id)?.revision == alert.revision
    }
  }

  // It sets the districts that were asked for, and leaves the others alone.
  claim if succeeds {
    every alert in seen.value {
      db.districts.row(alert.district_id) is some(district)
        and district.level == level
        and district.advisory == advisory
    }
  }

  claim every id: Text {
    identical(db.districts.row(id), (old db).districts.row(id))
      or any alert in seen.value { alert.district_id == id }
  }

  ids = seen.value.map(alert => alert.district_id)
  seen.check_unchanged(ids.map(id => Alert(id, db.district(id))))
  for done, id in ids {
    invariant tx.now == old tx.now and tx.user_id == old tx.user_id
    invariant has_set_just(old db, db, ids[..done], level, advisory)
    invariant has_one_entry_each(old db, db, level, advisory)
    invariant has_true_entries(old db, db, tx, level, advisory)

    was = db.district(id)
    if was.level == level and was.advisory == advisory { continue }
    since: Moment = if was.level == level { was.since } else { tx.now }
    db.districts.put(id, District { ..was, level, since, advisory, revision: was.revision + 1 })
    db.write_log(edit tx, id, :level_set(was: was.level, now: level), advisory)
  }
}

spec fn has_set_just(before: State, db: State, ids: [Text], level: Level, advisory: Note) -> Bool {
  every id: Text {
    if ids.has(id) {
      db.districts.row(id) is some(district)
        and district.level == level
        and district.advisory == advisory
    } else {
      identical(db.districts.row(id), before.districts.row(id))
    }
  }
}

// A district is either as it was, or has been set and has one more entry.
spec fn has_one_entry_each(before: State, db: State, level: Level, advisory: Note) -> Bool {
  every id: Text {
    added = db.log.count_in(:under(id)) - before.log.count_in(:under(id))
    if identical(db.districts.row(id), before.districts.row(id)) {
      added == 0
    } else {
      added == 1
        and before.districts.row(id) is some(was)
        and (was.level != level or was.advisory != advisory)
        and db.districts.row(id) is some(now)
        and now.level == level
        and now.advisory == advisory
        and now.revision > was.revision
    }
  }
}

// Each new entry is for a district that has been set, and says so.
spec fn has_true_entries(before: State, db: State, tx: Tx, level: Level, advisory: Note) -> Bool {
  every key: (Text, Text) {
    identical(db.log.row(key), before.log.row(key))
      or (not before.log.has(key)
        and not identical(db.districts.row(key.0), before.districts.row(key.0))
        and before.districts.row(key.0) is some(was)
        and identical(
          db.log.row(key),
          some(Private(key.0, Entry {
            author_id: tx.user_id,
            at: tx.now,
            event: :level_set(was: was.level, now: level),
            note: advisory,
            signature: before.name_of(tx.user_id),
          })),
        ))
  }
}

// What a new level would do to one district's tasks. `kept` counts the wind-downs that it would
// call off, and `dropped` the missing duties that it would no longer ask for.
pub data Effect {
  key district_id: Text,
  step_up: Int = 0,
  wind_down: Int = 0,
  kept: Int = 0,
  dropped: Int = 0,
}

export query preview(_: Staff, db: State, district_ids: List<Text>, level: Level) -> List<Effect> {
  district_ids.map(id => effect_on(db, id, level))
}

fn effect_on(db: State, district_id: Str, level: Level) -> Effect {
  var effect = Effect { district_id }
  for row in db.duties.all() {
    slot: Slot = (district_id, row.key())
    after = db.standing_if(slot, is_required: row.value().is_required_at(level))
    if after == db.standing(slot) { continue }
    match after {
      :missing => effect.step_up += 1
      :needless => effect.wind_down += 1
      :in_place => effect.kept += 1
      :to_check | :not_required => effect.dropped += 1
    }
  }

  effect
}
