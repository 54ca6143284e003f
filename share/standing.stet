// How a duty stands in a district, once what's in place is compared with what's required.
pub table Standing | label: Str           | is_task: Bool {
  missing          | "Missing"            | true
  needless         | "Running needlessly" | true
  in_place         | "In place"           | false
  not_required     | "Not required"       | false
}

pub table compare(is_required: Bool, is_in_place: Bool) -> Standing {
  true  | false => :missing
  true  | true  => :in_place
  false | true  => :needless
  false | false => :not_required
}

// Nobody is asked to undo what was never done.
claim every is_required: Bool { compare(is_required, is_in_place: false) is not :needless }

// Nobody is asked to undo what people's safety depends on.
claim every is_in_place: Bool {
  compare(is_required: true, is_in_place: is_in_place) is not :needless
}

// What someone can report about a duty in a district.
pub table Action | label: Str         | past: Str {
  hold_up        | "Report a hold-up" | "Held up"
  put_in_place   | "Put in place"     | "Put in place"
  stand_down     | "Stand down"       | "Stood down"
  reopen         | "Reopen"           | "Reopened"
}
