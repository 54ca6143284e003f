// These tests break each rule in `State.rules` on purpose. The mutations never do, so nothing else
// would notice if a rule were weakened or removed.
import ../share/levels { Level }

// Ann is posted to Idukki, which is at Yellow, and Bo to Kollam. Idukki has the night desk, which
// Yellow requires, and the camps, which only Red does.
fn sample_state() -> State {
  var db = State {}
  db.postings.put("ann", "idukki")
  db.postings.put("bo", "kollam")
  set_level(edit db, "idukki", :yellow)
  set_level(edit db, "kollam", :green)
  define(edit db, "desk", :yellow)
  define(edit db, "boats", :orange)
  define(edit db, "camps", :red)
  place(edit db, "desk")
  place(edit db, "camps")
  db
}

fn set_level(edit db: State, id: Str, level: Level) {
  db.districts.put(id, District { name: id, level, since: Moment.epoch() })
}

fn define(edit db: State, id: Str, level: Level) {
  db.duties.put(id, Duty { definition: rows.Definition { level, title: id, undo_title: "Undo" } })
}

fn place(edit db: State, duty: Str) {
  report = Report { author_id: "ann", at: Moment.epoch(), note: "" }
  db.measures.put(("idukki", duty), Private("idukki", report))
  add_entry(edit db)
}

fn take_down(edit db: State, duty: Str) {
  db.measures.remove(("idukki", duty))
  add_entry(edit db)
}

fn add_entry(edit db: State) {
  entry = Entry {
    author_id: "ann",
    at: Moment.epoch(),
    event: :reported(:put_in_place, ""),
    note: "",
  }

  db.log.put(("idukki", "{db.log.size()}"), Private("idukki", entry))
}

// Returns the rule that this edit breaks, or "". The user "office" is a coordinator.
fn broken_by(user_id: Str, make_edit: fn(edit State)) -> Text {
  var before = sample_state()
  before.update_tasks(Moment.epoch())
  role = if user_id == "office" { Role.coordinator } else { Role.officer }
  var after = copy before, tx = saved_state.fake_tx(user_id, Moment.epoch(), role.rank)
  make_edit(edit after)
  saved_state.run_rules(before, after, edit tx)
  if tx.broken_rule is some(rule) { "{rule.text()}" } else { "" }
}

test "only a coordinator can set someone else's name" {
  expect broken_by(each("ann", "office"), db => db.names.put("ann", "Ann")) == ""
  expect broken_by("bo", db => db.names.put("ann", "Ann")).contains("someone else's name")
}

test "only a coordinator changes districts, duties and postings" {
  rule = "only a coordinator changes districts, duties and postings"
  for (user, expected) in [("office", ""), ("bo", rule)] {
    expect broken_by(user, db => set_level(edit db, "wayanad", :green)) == expected
    expect broken_by(user, db => define(edit db, "desk", :red)) == expected
    expect broken_by(user, db => db.postings.put("bo", "idukki")) == expected
  }
}

test "only a district's officers mark its measures" {
  rule = "only a district's officers mark its measures"
  expect broken_by("ann", db => place(edit db, "boats")) == ""
  expect broken_by("ann", db => take_down(edit db, "camps")) == ""
  expect broken_by(each("bo", "unposted", "office", ""), db => place(edit db, "boats")) == rule
  expect broken_by(each("bo", "unposted", "office", ""), db => take_down(edit db, "camps")) == rule
}

test "changing a level or a duty never changes what's in place" {
  rule = "changing a level or a duty never changes what's in place"
  expect broken_by("office", db => {
    set_level(edit db, "idukki", :red)
    take_down(edit db, each("desk", "camps"))
  }) == rule

  expect broken_by("office", db => {
    define(edit db, "camps", :yellow)
    take_down(edit db, "camps")
  }) == rule
}

test "a measure that's in place is never overwritten" {
  report = Report { author_id: "ann", at: Moment.epoch(), note: "Ring someone else" }
  expect broken_by("ann", db => db.measures.put(("idukki", "desk"), Private("idukki", report)))
    == "a measure that's in place is never overwritten"
}

test "no officer stands down a required measure, though a coordinator can reopen it" {
  expect broken_by("ann", db => take_down(edit db, "desk")).contains("a required measure")
  expect broken_by("office", db => take_down(edit db, "desk")) == ""
}

test "only a district's officers say what's holding up its tasks" {
  report = Report { author_id: "ann", at: Moment.epoch(), note: "No buses" }
  held = Task { opened_at: Moment.epoch(), holdup: Private("idukki", report) }
  expect broken_by("ann", db => db.tasks.put(("idukki", "camps"), held)) == ""
  expect broken_by(each("bo", "office"), db => db.tasks.put(("idukki", "camps"), held))
    .contains("holding up")
}

test "a task starts afresh when it appears, and keeps its clock" {
  rule = "a task starts afresh when it appears, and keeps its clock"
  mistimed = Task { opened_at: Moment.epoch() + each(1h, -1h) }
  expect broken_by("ann", db => db.tasks.put(("idukki", "camps"), mistimed)) == rule

  report = Report { author_id: "ann", at: Moment.epoch(), note: "No buses" }
  held = Task { opened_at: Moment.epoch(), holdup: Private("idukki", report) }
  for task in [mistimed, held] {
    expect broken_by("ann", db => {
      place(edit db, "boats")
      db.tasks.put(("idukki", "boats"), task)
    }) == rule
  }
}

test "a measure keeps its district and its duty" {
  rule = "a measure keeps its district and its duty"
  expect broken_by("office", db => db.duties.remove("camps")) == rule
  expect broken_by("office", db => db.districts.remove("idukki")) == rule
  expect broken_by("ann", db => place(edit db, "no such duty")) == rule
  expect broken_by("office", db => db.districts.remove("kollam")) == ""
}

test "each change to a level or a measure is logged, for good" {
  expect broken_by("office", db => set_level(edit db, "idukki", :red)).contains("is logged")
  expect broken_by("ann", db => db.measures.remove(("idukki", "camps"))).contains("is logged")
  expect broken_by("office", db => db.log.remove(("idukki", "0"))) == "the log is never rewritten"
}

test "a task opens when it's needed, keeps its time, and goes when it isn't" {
  (first, second) = (Moment.epoch(), Moment.epoch() + 1h)
  var db = sample_state()
  db.update_tasks(first)
  expect db.tasks.all().keys() == [("idukki", "camps")]

  set_level(edit db, "idukki", :orange)
  db.update_tasks(second)
  expect db.tasks.all().keys() == [("idukki", "boats"), ("idukki", "camps")]
  expect db.tasks.all().values().map(task => task.opened_at) == [second, first]

  set_level(edit db, "idukki", :green)
  db.update_tasks(second)
  expect db.tasks.all().keys() == [("idukki", "camps"), ("idukki", "desk")]
}
