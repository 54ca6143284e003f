// A plain model of the whole app, which a Season (seasons.tests) is compared with. It's written
// from NOTES.md and README.md, and calls none of the server's code.
import ../share/levels { Level }
import ../share/standing { Action }

pub type Place = idukki | kollam | wayanad
pub type Thing = desk | boats | pumps | camps
pub type Person = office | ann | bo | cy

pub data Plan { level: Level, hours: Int = 1, verb: Text = "Start", is_retired: Bool = false }

// `define` adds a duty, or edits it. `pass` lets that many hours go by.
pub type Step =
  | set_level(places: List<Place>, level: Level, advisory: Text)
  | define(thing: Thing, level: Level, hours: Int, verb: Text)
  | set_retired(thing: Thing, is_retired: Bool)
  | report(person: Person, place: Place, thing: Thing, action: Action, note: Text)
  | acknowledge(person: Person, place: Place)
  | post(officer: Person, place: Place?)
  | rename(person: Person, name: Text)
  | pass(hours: Int)
  | restart

pub data Signed { author: Text, hour: Int, note: Text }
pub data Warning { level: Level = :green, since: Int = 0, advisory: Text = "" }
data Chore { since: Int, holdup: Signed? = none }

// A district's wait, or who ended it. `called_off` has the wind-downs that have been since it
// began, and `is_chased` is whether it has been chased since its level last rose.
pub type Contact = waiting(since: Int, called_off: List<Thing>, is_chased: Bool) | heard(Signed)

// `lists` has a mail's headings, each followed by the titles under it in the alphabet's order.
pub data Posted { to: Text, subject: Text, lists: List<Text> }

// What a card has to say. Its times are in hours since the season began.
pub data Shown {
  title: Text,
  standing: Text,
  opened: Int?,
  due: Int?,
  is_overdue: Bool,
  placed: Signed?,
  reopened: Signed?,
  holdup: Signed?,
}

pub data Model {
  hour: Int = 0,
  warnings: Map<Place, Warning> = Map(),
  plans: Map<Thing, Plan> = Map(),
  posts: Map<Person, Place> = Map(),
  new_names: Map<Person, Text> = Map(),
  running: Map<(Place, Thing), Signed> = Map(),
  unanswered: Map<(Place, Thing), Signed> = Map(),
  chores: Map<(Place, Thing), Chore> = Map(),
  log: List<(Place, Text, Signed)> = [],
  contacts: Map<Place, Contact> = Map(),
  notices_given: Int = 0,
  mails: List<Posted> = [],
}

pub fn Model.name(self, person: Person) -> Text {
  @new_names.get(person) else if person is :office { "State coordinator" } else { person.name }
}

pub fn Model.warning(self, place: Place) -> Warning { @warnings.get(place) else Warning {} }

pub fn Model.plan(self, thing: Thing) -> Plan { @plans.get(thing) else panic("not defined") }

pub fn Model.title(self, thing: Thing) -> Text { "{@plan(thing).verb} {thing.name}" }

// All the duties that begin with "Ready" share a wind-down title, in one case or another.
pub fn undo_title(thing: Thing, verb: Str) -> Text {
  match verb {
    "Ready" => "Pack up"
    "ready" => "PACK UP"
    else => "End {thing.name}"
  }
}

// What a duty's wind-down says in place of its own title, if a required duty has that too.
pub fn Model.clearing_title(self, place: Place, thing: Thing) -> Text? {
  kept = try @plans.keys()
    .filter(other => other != thing and @standing(place, other) is "missing" | "in_place")
    .filter(other => @plan(thing).verb != "Start" and @plan(other).verb != "Start")
    .min_by(other => other.name)
  "Clear “{@title(thing)}”, but keep what “{@title(kept)}” needs"
}

pub fn Model.wind_down(self, place: Place, thing: Thing) -> Text {
  @clearing_title(place, thing) else undo_title(thing, @plan(thing).verb)
}

pub fn Model.standing(self, place: Place, thing: Thing) -> Str {
  asked_for: List<Level> = match @warning(place).level {
    :green => [:green]
    :yellow => [:green, :yellow]
    :orange => [:green, :yellow, :orange]
    :red => [:green, :yellow, :orange, :red]
  }

  is_running = @running.has((place, thing))
  if asked_for.has(@plan(thing).level) and not @plan(thing).is_retired {
    if is_running { "in_place" } else { "missing" }
  } else if @unanswered.has((place, thing)) {
    "to_check"
  } else {
    if is_running { "needless" } else { "not_required" }
  }
}

fn Model.is_followed(self, place: Place, thing: Thing) -> Bool {
  @running.has((place, thing)) or @unanswered.has((place, thing))
}

pub fn Model.offers(self, person: Person, place: Place, thing: Thing, action: Action) -> Bool {
  standing = @standing(place, thing)
  if person is :office { return action is :reopen and standing == "in_place" }
  @posts.get(person) == place and match action {
    :put_in_place => not @running.has((place, thing))
    :stand_down => standing == "needless"
    :hold_up => @chores.has((place, thing))
    :reopen => false
    :not_running => standing == "to_check"
  }
}

// Returns false if the step has to be refused. A report only acknowledges a notice that was seen.
pub fn Model.apply(edit self, step: Step, saw_notice: Bool = true) -> Bool {
  before = copy self
  match step {
    :acknowledge(person, place) => {
      if @posts.get(person) != place or not @is_waiting(place) { return false }
      @hear(person, place)
    }
    :set_level(places, level, advisory) => for place in places { @set(place, level, advisory) }
    :define(thing, level, hours, verb) => {
      is_locked = Place.all.any(place => @is_followed(place, thing))
      if is_locked and @plan(thing).verb != verb { return false }
      is_retired = @plans.get(thing)?.is_retired else false
      @plans[thing] = Plan { level, hours, verb, is_retired }
    }
    :set_retired(thing, is_retired) => @plans[thing] = Plan { ..@plan(thing), is_retired }
    :report(person, place, thing, action, note) => {
      is_saved = @report(person, place, thing, action, note)
      if not is_saved { return false }
      if saw_notice and @report_acknowledges(person, place) { @hear(person, place) }
    }
    :post(officer, some(place)) => @posts[officer] = place
    :post(officer, none) => _ = @posts.swap_remove(officer)
    :rename(person, name) => @new_names[person] = name
    :pass(hours) => {
      @hour += hours
      for place in Place.all { @chase(place) }
    }
    :restart => {}
  }

  for place in Place.all {
    for thing in @plans.keys() {
      if @standing(place, thing) is "missing" | "needless" {
        if not @chores.has((place, thing)) { @chores[(place, thing)] = Chore { since: @hour } }
      } else {
        _ = @chores.swap_remove((place, thing))
      }
    }

    is_officers_step = step is :report(person, _, _, _, _) and person is not :office
    if not is_officers_step and @orders(place) != before.orders(place) { @tell(before, place) }
  }

  true
}

pub fn Model.is_waiting(self, place: Place) -> Bool {
  @contacts.get(place) is some(:waiting(_, _, _))
}

pub fn Model.report_acknowledges(self, person: Person, place: Place) -> Bool {
  @posts.get(person) == place and @contacts.get(place) is some(:waiting(_, [], _))
}

fn Model.hear(edit self, person: Person, place: Place) {
  signed = Signed { author: @name(person), hour: @hour, note: "" }
  @contacts[place] = :heard(signed)
  @log.push((place, "acknowledged", signed))
}

// The level, the advisory, and each task with its deadline.
fn Model.orders(self, place: Place) -> (Warning, List<(Thing, Int?)>) {
  tasks = Thing.all.filter_map(thing => {
    chore = try @chores.get((place, thing))
    due: Int? = if @standing(place, thing) == "missing" {
      chore.since + @plan(thing).hours
    } else {
      none
    }

    (thing, due)
  })

  (@warning(place), tasks)
}

fn Model.things(self, place: Place, standing: Str) -> List<Thing> {
  @plans.keys().filter(thing => @standing(place, thing) == standing)
}

fn Model.tell(edit self, before: Model, place: Place) {
  var since = @hour, called_off = before.things(place, "needless"), is_chased = false
  if @contacts.get(place) is some(:waiting(began, earlier, was_chased)) {
    has_risen = Int(@warning(place).level) > Int(before.warning(place).level)
    (since, is_chased) = (began, was_chased and not has_risen)
    called_off.extend(earlier)
  }

  called_off = @things(place, "in_place").filter(thing => called_off.has(thing))
  @contacts[place] = :waiting(since, called_off, is_chased)
  @notices_given += 1
  var lists = List<Text>()
  for (heading, things) in [
    ("Required", called_off),
    ("Step", @things(place, "missing")),
    ("Stand", @things(place, "needless")),
    ("Please", @things(place, "to_check")),
    ("Keep", @things(place, "in_place")),
  ] {
    if things.is_empty() { continue }
    lists.push(heading)
    lists.extend(
      things.map(it => if heading == "Stand" { @wind_down(place, it) } else { @title(it) }).sorted()
    )
  }

  for officer in @officers(place) {
    @mails.push(Posted {
      to: officer.name,
      subject: "{place.name}: {@warning(place).level.label}",
      lists,
    })
  }
}

fn Model.officers(self, place: Place) -> List<Person> {
  Person.all.filter(person => @posts.get(person) == place)
}

// Time only passes by the hour, so any district that's waiting at Orange or Red has had 30 minutes.
fn Model.chase(edit self, place: Place) {
  some(:waiting(since, called_off, false)) = copy @contacts.get(place) else return
  level = @warning(place).level
  if level is :green | :yellow { return }
  @contacts[place] = :waiting(since, called_off, true)
  names = @officers(place).map(officer => @name(officer)).sorted()
  lists: List<Text> = if names.is_empty() { [] } else { ["Its"] + names }
  @mails.push(Posted {
    to: "admin",
    subject: "{place.name}: {level.label}, not acknowledged",
    lists,
  })
}

fn Model.set(edit self, place: Place, level: Level, advisory: Str) {
  was = @warning(place)
  if (was.level, was.advisory) == (level, Text(advisory)) { return }
  since = if was.level == level { was.since } else { @hour }
  @warnings[place] = Warning { level, since, advisory }
  signed = Signed { author: @name(:office), hour: @hour, note: advisory }
  @log.push((place, "{was.level.name} to {level.name}", signed))
}

fn Model.report(
  edit self,
  person: Person,
  place: Place,
  thing: Thing,
  action: Action,
  note: Str,
) -> Bool {
  if not @offers(person, place, thing, action) { return false }
  signed = Signed { author: @name(person), hour: @hour, note }
  match action {
    :put_in_place => {
      @running[(place, thing)] = signed
      _ = @unanswered.swap_remove((place, thing))
    }
    :stand_down => _ = @running.swap_remove((place, thing))
    :reopen => {
      if note == "" { return false }
      @unanswered[(place, thing)] = signed
      _ = @running.swap_remove((place, thing))
    }
    :not_running => _ = @unanswered.swap_remove((place, thing))
    :hold_up => {
      edit chore = @chores.get((place, thing)) else panic("it was offered")
      if note == "" and chore.holdup is none { return false }
      chore.holdup = if note == "" { none } else { signed }
    }
  }

  @log.push((place, "{action.name}: {@title(thing)}", signed))
  true
}

// The duties on every board, in their order.
pub fn Model.things_on_board(self) -> List<Thing> {
  @plans.keys().sorted_by(thing => (@plan(thing).is_retired, Int(@plan(thing).level)))
}

// The duties that the state board has a mark for.
pub fn Model.marked(self, place: Place) -> List<Text> {
  @things_on_board()
    .filter(thing => not @plan(thing).is_retired or @is_followed(place, thing))
    .map(thing => @title(thing))
}

pub fn Model.cards(self, place: Place) -> List<Shown> {
  @things_on_board().map(thing => {
    (standing, chore) = (@standing(place, thing), @chores.get((place, thing)))
    due = if standing == "missing" { chore.map(it => it.since + @plan(thing).hours) } else { none }
    Shown {
      title: @title(thing),
      standing,
      opened: chore?.since,
      due,
      is_overdue: due is some(hour) and hour <= @hour,
      placed: @running.get((place, thing)),
      reopened: @unanswered.get((place, thing)),
      holdup: chore?.holdup,
    }
  })
}
