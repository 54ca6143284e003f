// The rules about people: whose name is whose, and what only a coordinator may change.
part of state

fn people_rules(before: State, after: State, edit tx: saved_state.Tx) {
  is_coordinator = is_by_coordinator(tx)

  // A name signs its owner's reports, so an officer can't change their own either.
  names_are_safe = tx.keeps_rule(
    "only a coordinator can change a name, or set someone else's name",
    after.names.all_changes(
      before.names,
      (id, old_name, _) => id == tx.user_id and old_name is none,
    ) or is_coordinator,
  )
  proved require names_are_safe

  only_coordinators_set_up = tx.keeps_rule(
    "only a coordinator changes districts, duties and postings",
    has_same_setup(before, after) or is_coordinator,
  )
  proved require only_coordinators_set_up
}

fn people_invariants(before: State, after: State, edit checks: saved_state.Checks) {
  State { postings, districts, log, .. } = after
  none_is_stranded = checks.keeps_rule(
    "an officer and a log keep their district",
    districts.all_changes(before.districts, (id, _, district) => {
      district is not none or (log.count_under(id) == 0 and after.officers_of(id).is_empty())
    })
      and postings.all_new_values(before.postings, id => id, id => districts.has(id))
      and log.all_changes(before.log, (key, _, entry) => entry is none or districts.has(key.0)),
  )
  proved require none_is_stranded
}

// Whether no district, duty or posting has changed.
fn has_same_setup(before: State, after: State) -> Bool {
  after.districts.all_changes(before.districts, (_, _, _) => false)
    and after.duties.all_changes(before.duties, (_, _, _) => false)
    and after.postings.all_changes(before.postings, (_, _, _) => false)
}
