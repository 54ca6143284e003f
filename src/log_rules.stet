// The rules about the log. Between them, these say that a save which changes something in a
// district adds one entry to its log, and that this entry tells the whole of that change. The
// exception is a report that also acknowledges, which has one entry for each.
part of state

fn log_rules(before: State, after: State, edit tx: saved_state.Tx) {
  changes_are_logged = tx.keeps_rule(
    "each change to a level, a measure or a hold-up is logged",
    all_is_logged(before, after),
  )
  proved require changes_are_logged

  // These three are one rule, which is too much to prove in one piece.
  entries_are_true = tx.keeps_rule(
    "an entry says just what was done, by whom and when",
    new_entries_are_true(before, after, tx),
  )
  proved require entries_are_true

  entries_are_few = tx.keeps_rule(
    "an entry says just what was done, by whom and when",
    new_entries_are_few(before, after),
  )
  proved require entries_are_few

  entries_are_whole = tx.keeps_rule(
    "an entry says just what was done, by whom and when",
    new_entries_are_whole(before, after, tx),
  )
  proved require entries_are_whole

  acknowledgements_match = tx.keeps_rule(
    "an acknowledgement is logged as that, and nothing else is",
    acknowledgements_are_logged(before, after),
  )
  proved require acknowledgements_match

  pairs_have_one_of_each = tx.keeps_rule(
    "only a report and its acknowledgement are logged together",
    all_new_pairs(before, after, (first, second) => {
      (first, second) is (:reported(_, _), :acknowledged) | (:acknowledged, :reported(_, _))
    }),
  )
  proved require pairs_have_one_of_each

  // This one is only guarded, since a proof doesn't know that a later id sorts after an earlier.
  tx.guard_rule(
    "a report is logged before its acknowledgement",
    all_new_pairs(before, after, (first, _) => first is :reported(_, _)),
  )

  entries_are_signed = tx.keeps_rule(
    "an entry is signed with the name that its author has then",
    new_entries_are_signed(before, after, tx),
  )
  proved require entries_are_signed

  log_is_fixed =
    tx.keeps_rule("the log is never rewritten", after.log.all_old_rows(before.log, _ => false))
  proved require log_is_fixed
}

fn all_is_logged(before: State, after: State) -> Bool {
  all_reported(before, after, slot => entries_added(before, after, slot.0) > 0)
    and after.districts.all_changes(before.districts, (id, was, district) => {
      now = district else return true

      // A district is added with no entry, so it has to start at Green.
      is_same = now.level == (was?.level else :green) and now.advisory == (was?.advisory else "")
      is_same or entries_added(before, after, id) > 0
    })
    and after.notices.all_changes(before.notices, (id, _, _) => {
      not was_acknowledged(before, after, id) or entries_added(before, after, id) > 0
    })
}

fn new_entries_are_true(before: State, after: State, tx: saved_state.Tx) -> Bool {
  all_new_entries(before, after, (id, _, entry) => {
    was = before.districts.get(id) else return false
    now = after.districts.get(id) else return false
    if entry.author_id != tx.user_id or entry.at != tx.now { return false }

    is_new_alert = was.level != now.level or was.advisory != now.advisory
    match entry.event {
      :level_set(from, to) =>
        is_new_alert and from == was.level and to == now.level and entry.note == now.advisory
      :acknowledged => not is_new_alert and entry.note == ""
      :reported(action, title) => not is_new_alert and after.duties.all().keys().any(duty_id => {
        was_done(before, after, tx, (id, duty_id), action, title, entry)
      })
    }
  })
}

fn new_entries_are_few(before: State, after: State) -> Bool {
  all_new_entries(before, after, (id, _, _) => {
    added = entries_added(before, after, id)
    added == 1 or (added == 2 and was_acknowledged(before, after, id))
  })
}

// Nothing was reported in a district but what its new entry says.
fn new_entries_are_whole(before: State, after: State, tx: saved_state.Tx) -> Bool {
  all_new_entries(before, after, (id, _, entry) => {
    match entry.event {
      :level_set(_, _) => true  // The other rules keep any report out of a save that sets a level.
      :acknowledged =>
        entries_added(before, after, id) == 2 or all_reported(before, after, slot => slot.0 != id)
      :reported(action, title) => all_reported(before, after, slot => {
        if slot.0 != id { return true }
        was_done(before, after, tx, slot, action, title, entry)
          and all_reported(before, after, other => other.0 != id or other == slot)
      })
    }
  })
}

fn acknowledgements_are_logged(before: State, after: State) -> Bool {
  all_new_entries(before, after, (id, _, entry) => {
    entries_added(before, after, id) == 2
      or (entry.event is :acknowledged) == was_acknowledged(before, after, id)
  })
}

fn new_entries_are_signed(before: State, after: State, tx: saved_state.Tx) -> Bool {
  all_new_entries(before, after, (_, _, entry) => entry.signature == before.name_of(tx.user_id))
}

// Whether `holds` is true of each new entry, given its district's id and its own. An entry that its
// district can't read breaks every such rule.
inline fn all_new_entries(
  before: State,
  after: State,
  holds: fn(Text, Text, Entry) -> Bool,
) -> Bool {
  after.log.all_changes(before.log, (key, old_row, new_row) => {
    (none, some(stored)) = (old_row, new_row) else return true
    entry = stored.read(private_rows.read_as(key.0)) else return false
    holds(key.0, key.1, entry)
  })
}

// Whether `holds` is true of any two new entries in one district, given in the log's order.
inline fn all_new_pairs(before: State, after: State, holds: fn(Event, Event) -> Bool) -> Bool {
  all_new_entries(before, after, (id, first_id, first) => {
    entries_added(before, after, id) == 1
      or all_new_entries(before, after, (other, second_id, second) => {
        other != id or second_id <= first_id or holds(first.event, second.event)
      })
  })
}

// Whether the caller has done `action` here. Whatever that saves is signed as its entry is.
fn was_done(
  before: State,
  after: State,
  tx: saved_state.Tx,
  slot: Slot,
  action: Action,
  title: Text,
  entry: Entry,
) -> Bool {
  if after.duties.get(slot.1)?.definition.title != title { return false }
  is_coordinator = is_by_coordinator(tx)
  Entry { author_id, at, note, signature, .. } = entry
  report = Private(slot.0, Report { author_id, at, note, signature })
  (was_in_place, is_in_place) = (before.measures.has(slot), after.measures.has(slot))
  (was_reopened, is_reopened) = (before.reopenings.has(slot), after.reopenings.has(slot))
  match action {
    :put_in_place => not was_in_place and after.measures.get(slot) == report
    :stand_down => was_in_place and not is_in_place and not is_coordinator
    :reopen =>
      was_in_place and not is_in_place and is_coordinator and after.reopenings.get(slot) == report
    :not_running => was_reopened and not is_reopened and was_in_place == is_in_place
    :hold_up => was_in_place == is_in_place
      and was_reopened == is_reopened
      and not is_coordinator
      and before.postings.get(tx.user_id) == slot.0
      and after.tasks.get(slot) is some(task)
      and is_revised(before, after, slot)
      and if note.is_blank() {
        before.tasks.get(slot)?.holdup is not none and task.holdup is none
      } else {
        task.holdup == report
      }
  }
}

// Whether `holds` is true wherever a measure or a reopening has changed, or a task that has stayed
// open.
inline fn all_reported(before: State, after: State, holds: fn(Slot) -> Bool) -> Bool {
  after.measures.all_changes(before.measures, (slot, _, _) => holds(slot))
    and after.reopenings.all_changes(before.reopenings, (slot, _, _) => holds(slot))
    and after.tasks.all_changes(before.tasks, (slot, old_task, new_task) => {
      old_task is none or new_task is none or holds(slot)
    })
}

fn was_acknowledged(before: State, after: State, district_id: Text) -> Bool {
  before.wait(district_id) is not none
    and after.notices.get(district_id)?.answer is some(:acknowledged(_))
}

fn entries_added(before: State, after: State, district_id: Text) -> Int {
  after.log.count_under(district_id) - before.log.count_under(district_id)
}
