// The questions that the exports and the rules ask of the tables. None of these changes anything.
part of state

pub fn State.district(self, id: Str) -> District {
  @districts.get(id) else fail calls.not_found("That district isn't on the board.")
}

pub fn State.duty(self, id: Str) -> Duty {
  @duties.get(id) else fail calls.not_found("That duty isn't in the playbook.")
}

// Whether the district has to have this duty in place now.
pub fn State.requires(self, slot: Slot) -> Bool {
  // The rules and the code both call this, so only this claim would notice a mistake in it.
  claim result
    == (@districts.get(slot.0) is some(place)
      and @duties.get(slot.1) is some(wanted)
      and not wanted.is_retired
      and Int(wanted.definition.level) <= Int(place.level))

  district = @districts.get(slot.0) else return false
  duty = @duties.get(slot.1) else return false
  duty.is_required_at(district.level)
}

pub fn State.standing(self, slot: Slot) -> Standing {
  claim (result is :missing) == (@requires(slot) and not @measures.has(slot))
  claim (result is :needless) == (@measures.has(slot) and not @requires(slot))
  claim (result is :not_required) == (not @requires(slot) and not @may_be_running(slot))

  @standing_if(slot, is_required: @requires(slot))
}

pub fn State.standing_if(self, slot: Slot, is_required: Bool) -> Standing {
  compare(is_required, is_in_place: @measures.has(slot), is_reopened: @reopenings.has(slot))
}

// When a missing duty has to be in place by.
pub fn State.deadline(self, slot: Slot) -> Moment? {
  // The rules and the code both call this, so only this claim would notice a mistake in it.
  claim if @tasks.row(slot) is some(open)
      and @duties.row(slot.1) is some(wanted)
      and not @measures.has(slot) {
    result == open.opened_at + 1h * wanted.definition.hours_allowed
  } else {
    result is none
  }

  if @measures.has(slot) { return none }
  (task, duty) = (try @tasks.get(slot), try @duties.get(slot.1))
  task.deadline(duty.definition)
}

// Whether an officer has put this in place, and none has since said that it's over.
pub fn State.may_be_running(self, slot: Slot) -> Bool {
  @measures.has(slot) or @reopenings.has(slot)
}

pub fn State.has_locked_titles(self, duty_id: Str) -> Bool {
  // The rules and the code both call this, so only this claim would notice a mistake in it.
  claim result == any slot: Slot { slot.1 == duty_id and @may_be_running(slot) }

  @measures.all().keys().any(slot => slot.1 == duty_id)
    or @reopenings.all().keys().any(slot => slot.1 == duty_id)
}

pub fn State.tally(self, slot: Slot) -> Tally { @tallies.get(slot) else Tally {} }

pub fn State.notice_count(self, district_id: Str) -> Int {
  @notices.get(district_id)?.number else 0
}

// This is none unless the district has a notice to acknowledge.
pub fn State.wait(self, district_id: Str) -> Wait? {
  if @notices.get(district_id)?.answer is some(:waiting(wait)) { wait } else { none }
}

// The titles of the measures whose wind-down has been called off since the last acknowledgement.
pub fn State.titles_required_again(self, district_id: Str) -> List<Text> {
  wait = @wait(district_id) else return []
  wait.required_again.map(id => (@duties.get(id) else panic("no duty is deleted")).definition.title)
}

pub fn State.name_of(self, user_id: Str) -> Text {
  // The rules and the code both call this, so only this claim would notice a mistake in it.
  claim result == (@names.row(user_id) else "")

  @names.get(user_id) else ""
}

// The name to show on an entry or a report.
pub fn State.author(self, author_id: Str, signature: Signature) -> Text {
  signature else @name_of(author_id)
}

pub fn State.officers_of(self, district_id: Str) -> List<Text> {
  claim every user_id: Text {
    result.has(user_id) == (@postings.row(user_id) == district_id)
  }

  @postings.all().keys().filter(user_id => @postings.get(user_id) == district_id)
}

pub fn State.joined_officers(self, accounts: members.Members, district_id: Str) -> List<Text> {
  @officers_of(district_id).filter(id => has_joined(accounts, id))
}

// Someone who is only invited can't sign in yet.
pub fn has_joined(accounts: members.Members, user_id: Str) -> Bool {
  accounts.get(user_id) is some(member) and not member.invited
}
