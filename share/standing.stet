// How a duty stands in a district, once what's in place is compared with what's required.
pub table Standing | label: Str           | is_task: Bool | is_required: Bool {
  missing          | "Missing"            | true          | true
  needless         | "Running needlessly" | true          | false
  to_check         | "To check"           | false         | false
  in_place         | "In place"           | false         | true
  not_required     | "Not required"       | false         | false
}

// `is_reopened` means that no officer has answered a coordinator's reopening yet.
pub table compare(is_required: Bool, is_in_place: Bool, is_reopened: Bool) -> Standing {
  true  | false | _     => :missing
  true  | true  | _     => :in_place
  false | true  | _     => :needless
  false | false | true  => :to_check
  false | false | false => :not_required
}

// Nobody is asked to undo what was never done.
claim every is_required: Bool {
  every is_reopened: Bool { compare(is_required, false, is_reopened) is not :needless }
}

// Nobody is asked to undo what people's safety depends on.
claim every is_in_place: Bool {
  every is_reopened: Bool { compare(true, is_in_place, is_reopened) is not :needless }
}

// Such a duty stays on the districts' boards only so that late work can be reported.
pub fn is_shelved(standing: Standing, is_retired: Bool) -> Bool {
  is_retired and standing is :not_required
}

// What someone can report about a duty in a district.
pub table Action | label: Str         | past: Str {
  hold_up        | "Report a hold-up" | "Held up"
  put_in_place   | "Put in place"     | "Put in place"
  stand_down     | "Stand down"       | "Stood down"
  reopen         | "Reopen"           | "Reopened"
  not_running    | "It isn't running" | "Found not running"
}
