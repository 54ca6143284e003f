// These tests break the rules in the *_rules.stet files on purpose. The mutations never do, so
// nothing else would notice if a rule were weakened or removed.
import ../share/levels { Level }

// Ann is posted to Idukki, which is at Yellow, and Bo to Kollam. Idukki has the night desk, which
// Yellow requires, and the camps, which only Red does. Kannur has a log, and no officer.
fn sample_state() -> State {
  var db = State {}
  for id in ["ann", "bo", "office"] { db.names.put(id, name_for(id)) }
  db.postings.put("ann", "idukki")
  db.postings.put("bo", "kollam")
  set_level(edit db, "idukki", :yellow)
  set_level(edit db, "kollam", :green)
  define(edit db, "desk", :yellow)
  define(edit db, "boats", :orange)
  define(edit db, "camps", :red)
  place(edit db, "desk")
  place(edit db, "camps")
  set_level(edit db, "kannur", :green)
  add_entry(edit db, entry_by("office", :level_set(:green, :green), "Dry"), "kannur")
  db
}

fn name_for(user_id: Str) -> Text { user_id.upper_ascii() }

fn set_level(edit db: State, id: Str, level: Level) {
  revision = (db.districts.get(id)?.revision else 0) + 1
  db.districts.put(id, District { name: id, level, since: Moment.epoch(), revision })
}

fn define(edit db: State, id: Str, level: Level) {
  definition = rows.Definition { level, title: id, undo_title: "Undo" }
  db.duties.put(id, Duty { definition, revision: (db.duties.get(id)?.revision else 0) + 1 })
}

fn report_by(author_id: Str, note: Note = "") -> Report {
  Report { author_id, at: Moment.epoch(), note, signature: name_for(author_id) }
}

fn anns_report(note: Note = "") -> Private<Report> { Private("idukki", report_by("ann", note)) }

fn place(edit db: State, duty: Str) {
  db.measures.put(("idukki", duty), anns_report())
  add_entry(edit db, entry_by("ann", :reported(:put_in_place, duty)))
}

fn take_down(edit db: State, duty: Str) {
  db.measures.remove(("idukki", duty))
  add_entry(edit db, entry_by("ann", :reported(:stand_down, duty)))
}

fn reopen(edit db: State, duty: Str) {
  db.measures.remove(("idukki", duty))
  db.reopenings.put(("idukki", duty), offices_report())
  add_entry(edit db, entry_by("office", :reported(:reopen, duty)))
}

fn offices_report(note: Note = "") -> Private<Report> {
  Private("idukki", report_by("office", note))
}

// The desk, which is required, and the camps, which aren't, have both been reopened.
fn reopened_state() -> State {
  var db = sample_state()
  for duty in ["desk", "camps"] { reopen(edit db, duty) }
  db
}

// Holds up the task to wind down the camps. This writes no entry.
fn hold_up(edit db: State, holdup: Private<Report>? = anns_report("No buses")) {
  db.tasks.put(("idukki", "camps"), Task { opened_at: Moment.epoch(), holdup })
}

fn entry_by(author_id: Str, event: Event, note: Note = "") -> Entry {
  Entry { author_id, at: Moment.epoch(), event, note, signature: name_for(author_id) }
}

// A report is counted too.
fn add_entry(edit db: State, entry: Entry, district_id: Str = "idukki") {
  if entry.event is :reported(_, duty) {
    slot: Slot = (district_id, duty)
    db.tallies.put(slot, db.tally(slot).with_report(Moment.epoch()))
  }

  db.log.put((district_id, "{db.log.size()}"), Private(district_id, entry))
}

// Returns the rule that this edit breaks, or "". The user "office" is a coordinator.
fn broken_by(user_id: Str, make_edit: fn(edit State)) -> Text {
  broken_from(sample_state(), user_id, make_edit)
}

fn broken_from(start: State, user_id: Str, make_edit: fn(edit State)) -> Text {
  var before = copy start
  before.update_tasks(Moment.epoch())
  role = if user_id == "office" { Role.coordinator } else { Role.officer }
  var after = copy before, tx = saved_state.fake_tx(user_id, Moment.epoch(), role.rank)
  make_edit(edit after)
  saved_state.run_rules(before, after, edit tx)
  if tx.broken_rule is some(rule) { "{rule.text()}" } else { "" }
}

test "only a coordinator can set someone else's name" {
  expect broken_by(each("cy", "office"), db => db.names.put("cy", "Cy")) == ""
  expect broken_by("bo", db => db.names.put("cy", "Cy")).contains("someone else's name")
}

test "an officer keeps the name that they were invited by" {
  expect broken_by("bo", db => db.names.put("bo", "Ann")).contains("can change a name")
  expect broken_by("bo", db => db.names.remove("bo")).contains("can change a name")
  expect broken_by("office", db => db.names.put("bo", "Bose")) == ""
}

test "only a coordinator changes districts, duties and postings" {
  rule = "only a coordinator changes districts, duties and postings"
  for (user, expected) in [("office", ""), ("bo", rule)] {
    expect broken_by(user, db => set_level(edit db, "wayanad", :green)) == expected
    expect broken_by(user, db => define(edit db, "desk", :red)) == expected
    expect broken_by(user, db => db.postings.put("bo", "idukki")) == expected
  }
}

test "only a district's officers mark its measures" {
  rule = "only a district's officers mark its measures"
  expect broken_by("ann", db => place(edit db, "boats")) == ""
  expect broken_by("ann", db => take_down(edit db, "camps")) == ""
  expect broken_by(each("bo", "unposted", "office", ""), db => place(edit db, "boats")) == rule
  expect broken_by(each("bo", "unposted", "office", ""), db => take_down(edit db, "camps")) == rule
}

test "changing a level or a duty never changes what's in place" {
  rule = "changing a level or a duty never changes what's in place"
  expect broken_by("office", db => {
    set_level(edit db, "idukki", :red)
    take_down(edit db, each("desk", "camps"))
  }) == rule

  expect broken_by("office", db => {
    define(edit db, "camps", :yellow)
    take_down(edit db, "camps")
  }) == rule
}

test "a measure that's in place is never overwritten" {
  expect broken_by("ann", db => db.measures.put(("idukki", "desk"), anns_report("Ring Ravi")))
    == "a measure that's in place is never overwritten"
}

test "no officer stands down a required measure, though a coordinator can reopen it" {
  expect broken_by("ann", db => take_down(edit db, "desk")).contains("a required measure")
  expect broken_by("office", db => reopen(edit db, "desk")) == ""
}

test "a reopening stays until one of its district's officers answers it" {
  rule = "a reopening stays until one of its district's officers answers it"
  desk: Slot = ("idukki", "desk")
  expect broken_by("office", db => db.measures.remove(desk)) == rule
  expect broken_by(
    each("ann", "office"),
    db => db.reopenings.put(("idukki", "boats"), offices_report()),
  ) == rule
  for user in ["ann", "bo", "office"] {
    expect broken_from(reopened_state(), user, db => db.reopenings.remove(desk)) == rule
    expect broken_from(
      reopened_state(),
      user,
      db => db.reopenings.put(desk, offices_report("Shut")),
    ) == rule
  }
}

test "only its own officer says that a reopened duty isn't running, and not while it's required" {
  rule = "a reopening stays until one of its district's officers answers it"
  for (user, duty, expected) in [
    ("ann", "camps", ""),
    ("ann", "desk", rule),
    ("bo", "camps", rule),
    ("office", "camps", rule),
  ] {
    expect broken_from(reopened_state(), user, db => {
      db.reopenings.remove(("idukki", duty))
      add_entry(edit db, entry_by(user, :reported(:not_running, duty)))
    }) == expected
  }
}

test "an answer to a reopening is logged as what it was" {
  camps: Slot = ("idukki", "camps")
  expect broken_from(reopened_state(), "ann", db => db.reopenings.remove(camps))
    .contains("is logged")
  expect broken_from(reopened_state(), "ann", db => {
    db.reopenings.remove(camps)
    add_entry(
      edit db,
      entry_by("ann", :reported(each(:put_in_place, :stand_down, :reopen, :hold_up), "camps")),
    )
  }) == untrue_entry

  expect broken_from(reopened_state(), "ann", db => {
    if each(false, true) {
      db.reopenings.remove(camps)
      db.measures.put(camps, anns_report())
    }

    add_entry(edit db, entry_by("ann", :reported(:not_running, "camps")))
  }) == untrue_entry
}

test "putting a duty in place answers its reopening" {
  duty = each("desk", "camps")
  expect broken_from(reopened_state(), "ann", db => place(edit db, duty))
    == "putting a duty in place answers its reopening"
  expect broken_from(reopened_state(), "ann", db => {
    place(edit db, duty)
    db.reopenings.remove(("idukki", duty))
  }) == ""
}

test "only a district's officers say what's holding up its tasks" {
  expect broken_by("ann", db => {
    hold_up(edit db)
    add_entry(edit db, entry_by("ann", :reported(:hold_up, "camps"), "No buses"))
  }) == ""

  expect broken_by(each("bo", "office"), db => hold_up(edit db)).contains("holding up")
}

test "a task starts afresh when it appears, and keeps its clock" {
  rule = "a task starts afresh when it appears, and keeps its clock"
  mistimed = Task { opened_at: Moment.epoch() + each(1h, -1h) }
  expect broken_by("ann", db => db.tasks.put(("idukki", "camps"), mistimed)) == rule

  held = Task { opened_at: Moment.epoch(), holdup: anns_report("No buses") }
  for task in [mistimed, held] {
    expect broken_by("ann", db => {
      place(edit db, "boats")
      db.tasks.put(("idukki", "boats"), task)
    }) == rule
  }
}

test "a measure keeps its district and its duty" {
  rule = "a measure keeps its district and its duty"
  expect broken_by("office", db => db.duties.remove("camps")) == rule
  expect broken_by("office", db => db.districts.remove("idukki")) == rule
  expect broken_from(reopened_state(), "office", db => db.districts.remove("idukki")) == rule
  expect broken_by("ann", db => place(edit db, "no such duty")) == rule
  expect broken_by("office", db => {
    db.postings.remove("bo")
    db.districts.remove("kollam")
  }) == ""
}

test "a duty that may be running keeps its titles" {
  rule = "a duty that may be running keeps its titles"
  for (id, expected) in [("desk", rule), ("camps", rule), ("boats", "")] {
    expect broken_from(each(sample_state(), reopened_state()), "office", db => {
      _ = db.duties.update(id, duty => {
        if each(false, true) {
          duty.definition.title = "sirens"
        } else {
          duty.definition.undo_title = "Silence the sirens"
        }

        duty.revision += 1
      })
    }) == expected
  }
}

test "an officer and a log keep their district" {
  rule = "an officer and a log keep their district"
  expect broken_by("office", db => db.districts.remove("kollam")) == rule
  expect broken_by("office", db => db.postings.put("bo", "nowhere")) == rule
  expect broken_by("office", db => db.districts.remove("kannur")) == rule
}

// `run_rules` updates the tasks first, so `broken_by` can't leave them wrong.
fn tasks_match_after(make_edit: fn(edit State)) -> Bool {
  var before = sample_state()
  before.update_tasks(Moment.epoch())
  var after = copy before
  make_edit(edit after)
  tasks_still_match(before, after)
}

test "the tasks match what's required and what's in place" {
  task = Task { opened_at: Moment.epoch() }
  for slot in [("idukki", "desk"), ("idukki", "boats"), ("nowhere", "desk")] {
    expect not tasks_match_after(db => db.tasks.put(slot, task))
  }

  expect not tasks_match_after(db => db.tasks.remove(("idukki", "camps")))
  expect not tasks_match_after(db => place(edit db, "boats"))
  expect not tasks_match_after(db => take_down(edit db, "camps"))
  expect not tasks_match_after(db => define(edit db, "boats", :yellow))
  expect not tasks_match_after(db => set_level(edit db, "idukki", :orange))
  expect tasks_match_after(db => {
    set_level(edit db, "idukki", :orange)
    db.tasks.put(("idukki", "boats"), task)
  })
}

test "each change to a level or a measure is logged, for good" {
  expect broken_by("office", db => set_level(edit db, "idukki", :red)).contains("is logged")
  expect broken_by("ann", db => db.measures.remove(("idukki", "camps"))).contains("is logged")
  expect broken_by("office", db => db.log.remove(("idukki", "0"))) == "the log is never rewritten"
}

test "an advisory and a hold-up are logged too, and a district can't start above Green" {
  rule = "each change to a level, a measure or a hold-up is logged"
  expect broken_by("ann", db => hold_up(edit db)) == rule
  expect broken_by("office", db => set_level(edit db, "wayanad", :red)) == rule
  expect broken_by("office", db => {
    _ = db.districts.update("idukki", district => { district.advisory = "Rain" })
  }) == rule

  // Kollam's entry doesn't do for Idukki.
  expect broken_by("office", db => {
    for id in ["idukki", "kollam"] { set_level(edit db, id, :red) }
    add_entry(edit db, entry_by("office", :level_set(:green, :red)), "kollam")
  }) == rule
}

const untrue_entry = "an entry says just what was done, by whom and when"

// Returns the rule that's broken if this edit is logged by this entry, or "".
fn broken_if_logged(user_id: Str, entry: Entry, make_edit: fn(edit State)) -> Text {
  broken_by(user_id, db => {
    make_edit(edit db)
    add_entry(edit db, entry)
  })
}

test "the entry for a level has its author, its time, both levels and the advisory" {
  right = entry_by("office", :level_set(:yellow, :red))
  for entry in [
    right,
    Entry { ..right, author_id: "ann" },
    Entry { ..right, at: right.at + 1ms },
    Entry { ..right, event: :level_set(:green, :red) },
    Entry { ..right, event: :level_set(:yellow, :orange) },
    Entry { ..right, event: :reported(:reopen, "desk") },
    Entry { ..right, note: "Rain" },
  ] {
    expect broken_if_logged("office", entry, db => set_level(edit db, "idukki", :red))
      == if entry == right { "" } else { untrue_entry }
  }
}

test "an entry is signed with the name that its author has then" {
  right = entry_by("office", :level_set(:yellow, :red))
  for entry in [Entry { ..right, signature: none }, Entry { ..right, signature: "ANN" }] {
    expect broken_if_logged("office", entry, db => set_level(edit db, "idukki", :red))
      == "an entry is signed with the name that its author has then"
  }
}

test "the entry for a report has its author, its time, its action, its duty and its note" {
  right = entry_by("ann", :reported(:put_in_place, "boats"), "At the jetty")
  for entry in [
    right,
    Entry { ..right, author_id: "bo" },
    Entry { ..right, signature: none },
    Entry { ..right, at: right.at - 1ms },
    Entry { ..right, event: :reported(each(:stand_down, :reopen, :hold_up), "boats") },
    Entry { ..right, event: :reported(:put_in_place, "desk") },
    Entry { ..right, event: :level_set(:yellow, :yellow) },
    Entry { ..right, note: "" },
  ] {
    expect broken_if_logged("ann", entry, db => {
      db.measures.put(("idukki", "boats"), anns_report("At the jetty"))
    }) == if entry == right { "" } else { untrue_entry }
  }
}

test "a stand-down isn't logged as a reopening, or the other way round" {
  for (user, action, duty) in [("ann", Action.reopen, "camps"), ("office", :stand_down, "desk")] {
    entry = entry_by(user, :reported(action, duty))
    expect broken_if_logged(user, entry, db => {
      db.measures.remove(("idukki", duty))
      if user == "office" { db.reopenings.put(("idukki", duty), offices_report()) }
    }) == untrue_entry
  }
}

test "a reopening has the author and the reason of its entry" {
  expect broken_if_logged("office", entry_by("office", :reported(:reopen, "desk"), "Shut"), db => {
    db.measures.remove(("idukki", "desk"))
    db.reopenings.put(("idukki", "desk"), each(anns_report("Shut"), offices_report("Dark")))
  }) == untrue_entry
}

test "a measure or a hold-up is signed by whoever reported it" {
  right = report_by("ann", "No buses")
  forged = Private(
    "idukki",
    each(
      Report { ..right, author_id: "bo" },
      Report { ..right, signature: none },
      Report { ..right, signature: "BO" },
      Report { ..right, at: right.at - 1h },
      Report { ..right, note: "No diesel" },
    ),
  )

  placed = entry_by("ann", :reported(:put_in_place, "boats"), "No buses")
  expect broken_if_logged("ann", placed, db => db.measures.put(("idukki", "boats"), forged))
    == untrue_entry
  held = entry_by("ann", :reported(:hold_up, "camps"), "No buses")
  expect broken_if_logged("ann", held, db => hold_up(edit db, forged)) == untrue_entry
}

test "a measure and an entry are saved for their own district to read" {
  entry = entry_by("ann", :reported(:put_in_place, "boats"))
  report = report_by("ann")
  for (measure_owner, entry_owner) in [("kollam", "idukki"), ("idukki", "kollam")] {
    expect broken_by("ann", db => {
      db.measures.put(("idukki", "boats"), Private(measure_owner, report))
      db.log.put(("idukki", "new"), Private(entry_owner, entry))
    }) == untrue_entry
  }
}

test "an entry stands for one change, and a change has one entry" {
  stood_down = entry_by("ann", :reported(:stand_down, "camps"))
  expect broken_if_logged("ann", stood_down, _ => {}) == untrue_entry
  expect broken_if_logged("ann", stood_down, db => take_down(edit db, "camps")) == untrue_entry
  expect broken_if_logged("ann", stood_down, db => {
    db.measures.remove(("idukki", "camps"))
    db.measures.put(("idukki", "boats"), anns_report())
  }) == untrue_entry

  same_level = entry_by("office", :level_set(:yellow, :yellow))
  expect broken_if_logged("office", same_level, _ => {}) == untrue_entry

  // Bo can't add to Idukki's log, even by saying what's so.
  expect broken_if_logged("bo", entry_by("bo", :reported(:hold_up, "camps")), _ => {})
    == untrue_entry
}

test "a hold-up isn't logged as over if there was none, or logged without being counted" {
  over = entry_by("ann", :reported(:hold_up, "camps"))
  expect broken_if_logged("ann", over, _ => {}) == untrue_entry

  var held = sample_state()
  hold_up(edit held)
  expect broken_from(held, "ann", db => {
    hold_up(edit db, none)
    add_entry(edit db, over)
  }) == ""

  again = entry_by("ann", :reported(:hold_up, "camps"), "No buses")
  expect broken_from(held, "ann", db => db.log.put(("idukki", "new"), Private("idukki", again)))
    == untrue_entry
  expect broken_by("ann", db => {
    hold_up(edit db)
    db.log.put(("idukki", "new"), Private("idukki", again))
  }) == untrue_entry
}

test "each change raises its revision" {
  rule = "each change raises its revision"
  expect broken_by("office", db => {
    _ = db.districts.update("idukki", district => { district.name = "Painavu" })
  }) == rule

  expect broken_by("office", db => {
    _ = db.duties.update("desk", duty => { duty.is_retired = true })
  }) == rule

  expect broken_by("ann", db => db.tallies.remove(("idukki", "desk"))) == rule
  expect broken_by("ann", db => {
    tallies = copy db.tallies
    if each(false, true) { place(edit db, "boats") } else { take_down(edit db, "camps") }
    db.tallies = tallies
  }) == rule
}

test "a duty takes only so many reports a day" {
  rule = "a duty takes only so many reports a day"
  for (so_far, expected) in [(49, ""), (50, rule)] {
    var busy = sample_state()
    for duty in ["boats", "camps"] {
      busy.tallies.put(("idukki", duty), Tally { that_day: so_far })
    }

    expect broken_from(busy, "ann", db => take_down(edit db, "camps")) == ""
    expect broken_from(busy, "ann", db => place(edit db, "boats")) == expected
    expect broken_from(busy, "ann", db => {
      hold_up(edit db)
      add_entry(edit db, entry_by("ann", :reported(:hold_up, "camps"), "No buses"))
    }) == expected
  }

  expect broken_by("ann", db => db.tallies.put(("idukki", "desk"), Tally { revision: 9 })) == rule
}

test "a task opens when it's needed, keeps its time, and goes when it isn't" {
  (first, second) = (Moment.epoch(), Moment.epoch() + 1h)
  var db = sample_state()
  db.update_tasks(first)
  expect db.tasks.all().keys() == [("idukki", "camps")]

  set_level(edit db, "idukki", :orange)
  db.update_tasks(second)
  expect db.tasks.all().keys() == [("idukki", "boats"), ("idukki", "camps")]
  expect db.tasks.all().values().map(task => task.opened_at) == [second, first]

  set_level(edit db, "idukki", :green)
  db.update_tasks(second)
  expect db.tasks.all().keys() == [("idukki", "camps"), ("idukki", "desk")]
}

fn waiting(number: Int, since: Moment = Moment.epoch()) -> Notice {
  Notice { number, answer: :waiting(Wait { since }) }
}

fn acknowledged_by(user_id: Str, at: Moment = Moment.epoch()) -> Notice {
  Notice { number: 1, answer: :acknowledged(Acknowledgement { author: name_for(user_id), at }) }
}

// Idukki has had one notice.
fn waiting_state(notice: Notice = waiting(1)) -> State {
  var db = sample_state()
  db.notices.put("idukki", notice)
  db
}

fn acknowledge(edit db: State, user_id: Str, notice: Notice) {
  db.notices.put("idukki", notice)
  add_entry(edit db, entry_by(user_id, :acknowledged))
}

test "a district gets a notice just when a coordinator changes what it has to do" {
  rule = "a district gets a notice just when a coordinator changes what it has to do"
  notice = waiting(1)
  expect broken_by(each("ann", "office"), db => db.notices.put(each("idukki", "nowhere"), notice))
    == rule

  expect broken_from(waiting_state(), each("ann", "office"), db => db.notices.remove("idukki"))
    == rule
}

test "only a district's officers acknowledge, in their own name" {
  rule = "only a district's officers acknowledge, and only its latest notice, once"
  for (user, notice, expected) in [
    ("ann", acknowledged_by("ann"), ""),
    ("bo", acknowledged_by("bo"), rule),
    ("office", acknowledged_by("office"), rule),
    ("ann", acknowledged_by("bo"), rule),
    ("ann", acknowledged_by("ann", at: Moment.epoch() - 1m), rule),
  ] {
    expect broken_from(waiting_state(), user, db => acknowledge(edit db, user, notice)) == expected
  }

  expect broken_from(waiting_state(acknowledged_by("cy")), "ann", db => {
    db.notices.put("idukki", acknowledged_by("ann"))
  }) == rule
}

test "an acknowledgement has an entry of its own" {
  rule = "an acknowledgement is logged as that, and nothing else is"
  expect broken_from(waiting_state(), "ann", db => db.notices.put("idukki", acknowledged_by("ann")))
    .contains("is logged")
  expect broken_from(waiting_state(), "ann", db => acknowledge(edit db, "ann", waiting(1))) == rule
  for (event, expected) in [
    (Event.acknowledged, untrue_entry),
    (Event.reported(:stand_down, "camps"), rule),
  ] {
    expect broken_from(waiting_state(), "ann", db => {
      db.notices.put("idukki", acknowledged_by("ann"))
      db.measures.remove(("idukki", "camps"))
      add_entry(edit db, entry_by("ann", event))
    }) == expected
  }
}

// Ann stands the camps down and acknowledges, in one save that adds these entries.
fn broken_by_both(notice: Notice, entries: [Entry]) -> Text {
  broken_from(waiting_state(notice), "ann", db => {
    db.notices.put("idukki", acknowledged_by("ann"))
    db.measures.remove(("idukki", "camps"))
    db.tallies.put(("idukki", "camps"), db.tally(("idukki", "camps")).with_report(Moment.epoch()))
    for i, entry in entries { db.log.put(("idukki", "new {i}"), Private("idukki", entry)) }
  })
}

test "a report that acknowledges is logged first, and each has just one entry" {
  (report, heard) =
    (entry_by("ann", :reported(:stand_down, "camps")), entry_by("ann", :acknowledged))
  expect broken_by_both(waiting(1), [report, heard]) == ""
  expect broken_by_both(waiting(1), [heard, report])
    == "a report is logged before its acknowledgement"
  expect broken_by_both(waiting(1), each([report, report], [heard, heard]))
    == "only a report and its acknowledgement are logged together"
  expect broken_by_both(waiting(1), [report, each(report, heard), heard]) == untrue_entry
  for forged in [Entry { ..heard, author_id: "bo" }, Entry { ..heard, at: heard.at + 1ms }] {
    expect broken_by_both(waiting(1), [report, forged]) == untrue_entry
  }
}

test "a report isn't logged as acknowledging if it didn't" {
  expect broken_from(each(sample_state(), waiting_state()), "ann", db => {
    take_down(edit db, "camps")
    add_entry(edit db, entry_by("ann", :acknowledged))
  }) == untrue_entry
}

test "an officer's report never clears what's required again" {
  rule = "an officer's report never clears what's required again"
  warned = Notice {
    number: 1,
    answer: :waiting(Wait { since: Moment.epoch(), required_again: ["desk"] }),
  }

  entries = [entry_by("ann", :reported(:stand_down, "camps")), entry_by("ann", :acknowledged)]
  expect broken_by_both(warned, entries) == rule
  expect broken_from(waiting_state(warned), "ann", db => {
    take_down(edit db, "camps")
    db.notices.put("idukki", waiting(1))
  }) == rule

  expect broken_from(waiting_state(warned), "ann", db => {
    acknowledge(edit db, "ann", acknowledged_by("ann"))
  }) == ""
}

test "a wait starts with a notice, and keeps its clock" {
  rule = "a wait starts with a notice, and keeps its clock"
  earlier = waiting(1, since: Moment.epoch() - 1h)
  expect broken_from(waiting_state(earlier), "office", db => db.notices.put("idukki", waiting(1)))
    == rule
  expect broken_from(waiting_state(acknowledged_by("ann")), "office", db => {
    db.notices.put("idukki", waiting(1))
  }) == rule
}

// `run_rules` gives a rise its notice first, so this rule can't be broken that way.
test "a district that rises to Orange or Red is due to be chased" {
  (soon, in_30m) = (Chase.due(Moment.epoch() + 5m), Chase.due(Moment.epoch() + 30m))
  for (was, now, is_kept) in [
    (Chase.made, in_30m, true),
    (soon, soon, true),
    (Chase.made, Chase.made, false),
    (Chase.not_due, Chase.not_due, false),
    (soon, in_30m, false),
  ] {
    wait = Wait { since: Moment.epoch(), chase: was }
    before = waiting_state(Notice { number: 1, answer: :waiting(wait) })
    expect follows_any_rise(before, "idukki", each(:orange, :red), now, Moment.epoch()) == is_kept
  }
}

test "an officer's unsent mail goes with their posting" {
  var db = waiting_state()
  for user_id in ["ann", "bo", "unposted"] {
    db.unsent.put(("idukki", user_id), Unsent { since: Moment.epoch() })
  }

  db.drop_mail_of_leavers()
  expect db.unsent.all().keys() == [("idukki", "ann")]
}
