// Plays whole seasons on the server and on the model in model.tests, and compares all that anyone
// is shown.
import calls { Edit, Seen }
import random
import sim
import server/scenarios { Call, Checkpoint, TestClient, checkpoint, kill, move_clock, start, wait }
import ../share/levels { Level }
import ../share/standing { Action }
import ./account { signed_in }
import ./alerts { Alert }
import ./boards { Board, Card, NoticeId, SignedNote }
import ./chance { pick }
import ./districts
import ./history
import ./main { play }
import ./model {
  Model, Person, Place, Plan, Posted, Shown, Signed, Step, Thing, Warning, undo_title,
}
import ./notices
import ./open_tasks
import ./overview
import ./people { Assignment, invited }
import ./playbook { Definition, ListedDuty }
import ./reports
import ./rosters
import ./sample { waiting_notice }

with scenarios

// The model's hour is a little long, so that a deadline has passed once its hours have.
const model_hour = 61m

pub type Season {
  pub model: Model = Model {},
  began: Int,
  clients: Map<Person, TestClient> = Map(),
  user_ids: Map<Person, Text> = Map(),
  district_ids: List<Text>,

  // The title of each measure that an officer has reported, and that none has said is over.
  unended: Map<(Place, Thing), Text> = Map(),
}

// The districts are at Green, the playbook is empty, and the officers aren't posted yet.
pub fn Season.new(officers: [Person]) -> Season {
  office = signed_in("admin")
  office.send(Server.districts.add(Place.all.map(place => place.name).join("\n")))
  district_ids = office.send(Server.districts.list()).map(it => it.id)
  var season = Season { began: checkpoint().at - 1000, district_ids }
  season.clients[:office] = office
  for officer in officers {
    (client, id) = invited(officer.name)
    season.clients[officer] = client
    season.user_ids[officer] = id
  }

  season
}

pub fn Season.client(self, person: Person) -> TestClient {
  @clients.get(person) else panic("they weren't invited")
}

pub fn Season.id(self, place: Place) -> Text { @district_ids[Int(place)] }

fn Season.board(self, place: Place) -> Board {
  @client(:office).send(Server.boards.one(@id(place)))
}

fn Season.duty(self, thing: Thing) -> ListedDuty? {
  duties = @client(:office).send(Server.playbook.list()).duties
  duties.first_where(duty => duty.definition.title.ends_with(thing.name))
}

// The request that a screen which was drawn now would make for this step.
pub fn Season.request(self, step: Step) -> Call {
  office = @client(:office)
  match step {
    :set_level(places, level, advisory) => {
      seen = Seen.of(places.map(place => @board(place).alert))
      office.new_call(Server.alerts.set_level(seen, level, advisory))
    }
    :define(thing, level, hours_allowed, verb) => {
      wanted = Definition {
        level,
        title: "{verb} {thing.name}",
        hours_allowed,
        undo_title: undo_title(thing, verb),
        undo_how: "How to end {thing.name}",
      }

      duty = @duty(thing) else return office.new_call(Server.playbook.add(wanted))
      office.new_call(Server.playbook.update(duty.id, Edit.of(duty.definition, wanted)))
    }
    :set_retired(thing, is_retired) => {
      duty = @duty(thing) else panic("not defined")
      office.new_call(Server.playbook.set_retired(Seen.of(duty), is_retired))
    }
    :report(person, place, thing, action, note) => {
      duty = @duty(thing) else panic("not defined")
      board = @board(place)
      card =
        board.cards.first_where(it => it.subject.duty_id == duty.id) else panic("it has no card")
      @client(person)
        .new_call(Server.reports.make(Seen.of(card.subject), action, waiting_notice(board), note))
    }
    :acknowledge(person, place) => {
      latest = waiting_notice(@board(place)) else NoticeId { district_id: @id(place), number: 1 }
      @client(person).new_call(Server.notices.acknowledge(Seen.of(latest)))
    }
    :post(officer, place) => {
      was = Assignment { district_id: @model.posts.get(officer).map(it => @id(it)) }
      move = Edit.of(was, Assignment { district_id: place.map(it => @id(it)) })
      office.new_call(Server.people.assign(@user_ids.get(officer) else "", move))
    }
    :rename(_, _) | :pass(_) | :restart => panic("that isn't one request")
  }
}

// An officer can only do this by being a coordinator for a moment.
fn Season.rename(self, person: Person, name: Text) {
  renaming = Server.account.rename(Edit.of(@model.name(person), name))
  if @user_ids.get(person) is some(id) {
    posting = Assignment { district_id: @model.posts.get(person).map(it => @id(it)) }
    promoted = Assignment { role: :coordinator }
    _ = @client(:office).send(Server.people.assign(id, Edit.of(posting, promoted)))
    _ = @client(person).send(renaming)
    _ = @client(:office).send(Server.people.assign(id, Edit.of(promoted, posting)))
  } else {
    _ = @client(person).send(renaming)
  }
}

// Takes the step on both, and expects them to agree on whether it's refused.
pub fn Season.play(edit self, step: Step) {
  var next = copy @model
  (is_allowed, since) = (next.apply(step), checkpoint())
  match step {
    :rename(person, name) => @rename(person, name)
    :pass(hours) => move_clock(model_hour * hours)
    :restart => {
      kill()
      start([])
    }
    else => {
      status = @request(step).send().status()
      expect (step, status) == (step, if is_allowed { 200 } else { @refusal_status(step) })
    }
  }

  if is_allowed and step is :report(_, place, thing, action, _) {
    if action is :put_in_place { @unended[(place, thing)] = @model.title(thing) }
    if action is :stand_down | :not_running { _ = @unended.swap_remove((place, thing)) }
  }

  wait(if step is :pass(_) { 3s } else { 200ms })  // for the mail to go
  expect (step, mail_sent(since))
    == (step, next.mails[@model.mails.size..].sorted_by(it => (it.to[..], it.subject[..])))
  @model = next
}

fn mail_sent(since: Checkpoint) -> List<Posted> {
  var mails = List<Posted>()
  for call in since.outgoing_calls("MAIL") {
    var lists = List<Text>()
    for part in call.body.replace("\r", "").split_text("\n\n") {
      lines = part.lines()
      if lines.size < 2 or not lines[1].starts_with("- ") { continue }
      lists.push(lines[0].cut(' ').0)
      lists.extend(
        lines[1..].map(line => Text(line.replace("- ", "").cut_text(", due at").0)).sorted()
      )
    }

    mails.push(Posted {
      to: call.header("to").replace("@example.com", ""),
      subject: call.header("subject"),
      lists,
    })
  }

  mails.sorted_by(it => (it.to[..], it.subject[..]))
}

// This goes by what the officers have said, and not by how the model thinks that a duty stands.
fn Season.check_no_measure_is_lost(self) {
  for place in Place.all {
    followed = @cards(place).filter(card => card.standing != "not_required").map(card => card.title)
    for slot, title in @unended {
      if slot.0 == place { expect followed.has(title) }
    }
  }
}

// A report that's on offer is only refused for want of a reason, and an edit for its title.
fn Season.refusal_status(self, step: Step) -> Int {
  match step {
    :report(person, place, thing, action, _) => if @model.offers(person, place, thing, action) {
      400
    } else {
      403
    }
    :define(_, _, _, _) => 400
    :acknowledge(person, place) => if @model.posts.get(person) == place { 400 } else { 403 }
    else => panic("only reports, edits and acknowledgements are refused")
  }
}

fn Season.hour_of(self, at: Moment) -> Int { (at.ms() - @began) / model_hour.ms() }

fn Season.signed(self, note: SignedNote) -> Signed {
  Signed { author: note.author, hour: @hour_of(note.at), note: note.note }
}

fn Season.shown(self, card: Card) -> Shown {
  opened = card.opened_at.map(at => @hour_of(at))
  Shown {
    title: card.subject.definition.title,
    standing: card.standing.name,
    opened,
    due: card.due_at.map(at => (opened else 0) + (at - (card.opened_at else at)).ms() / 1h.ms()),
    is_overdue: card.is_overdue,
    placed: card.placed.map(note => @signed(note)),
    reopened: card.reopened.map(note => @signed(note)),
    holdup: card.holdup.map(note => @signed(note)),
  }
}

pub fn Season.cards(self, place: Place) -> List<Shown> {
  @board(place).cards.map(card => @shown(card))
}

fn Season.check_board(self, person: Person, place: Place) {
  roster =
    @client(person).send(Server.rosters.list()).first_where(it => it.district_id == @id(place))
  opening = Server.boards.one(@id(place))
  if person is not :office and @model.posts.get(person) != place {
    expect @client(person).send(opening) fails e and e.kind is :forbidden
    expect roster is none
    return
  }

  board = @client(person).send(opening)
  Alert { level, since, advisory, .. } = board.alert
  expect Warning { level, since: @hour_of(since), advisory } == @model.warning(place)
  expect board.cards.map(card => @shown(card)) == @model.cards(place)
  expect board.cards.map(card => card.actions) == @model.things_on_board().map(thing => {
    Action.all.filter(action => @model.offers(person, place, thing, action))
  })

  match (board.hearing, @model.contacts.get(place)) {
    (:waiting(_, began, titles), some(:waiting(hour, called_off, _))) =>
      expect (@hour_of(began), titles) == (hour, called_off.map(thing => @model.title(thing)))
    (:acknowledged(author, at), some(:heard(signed))) =>
      expect Signed { author, hour: @hour_of(at), note: "" } == signed
    (hearing, contact) => expect hearing is :no_notice and contact is none
  }

  expect board.report_acknowledges
    == if @model.report_acknowledges(person, place) { waiting_notice(board) } else { none }

  posted = Person.all.filter(officer => @model.posts.get(officer) == place)
  expect roster?.joined == posted.map(officer => @model.name(officer)).sorted()
}

// The log's lines, oldest first.
pub fn Season.log(self, place: Place) -> List<(Place, Text, Signed)> {
  var lines = List<(Place, Text, Signed)>(), before: Text? = none
  loop {
    page = @client(:office).send(Server.history.page(@id(place), before))
    for line in page.lines {
      what: Text = match line.event {
        :level_set(was, now) => "{was.name} to {now.name}"
        :reported(action, duty) => "{action.name}: {duty}"
        :acknowledged => "acknowledged"
      }

      lines.push(
        (place, what, Signed { author: line.author, hour: @hour_of(line.at), note: line.note })
      )
    }

    before = page.next else return lines.reversed()
  }
}

fn Season.check_totals(self) {
  :state(summaries) = @client(:office).send(Server.overview.home()) else panic("not the state")
  expect summaries.map(it => [
    it.in_place,
    it.missing,
    it.needless,
    it.to_check,
    it.overdue,
    it.held_up,
  ])
    == Place.all.map(place => {
      cards = @model.cards(place)
      [
        cards.count(it => it.standing == "in_place"),
        cards.count(it => it.standing == "missing"),
        cards.count(it => it.standing == "needless"),
        cards.count(it => it.standing == "to_check"),
        cards.count(it => it.is_overdue),
        cards.count(it => it.holdup is not none),
      ]
    })

  expect summaries.map(it => it.marks.map(mark => mark.title))
    == Place.all.map(place => @model.marked(place))

  expect summaries.map(it => (it.minutes_waited is not none, it.is_mail_stuck))
    == Place.all.map(place => (@model.is_waiting(place), false))

  listed = @client(:office).send(Server.open_tasks.list())
  for place in Place.all {
    own = listed.filter(task => task.district == place.name).map(task => @shown(task.card))
    expect own.sorted_by(it => it.title)
      == @model.cards(place).filter(it => it.opened is not none).sorted_by(it => it.title)
    expect listed.filter(task => task.district == place.name).map(task => task.duty).sorted()
      == @model.plans.keys()
        .filter_map(thing => match @model.standing(place, thing) {
          "missing" => some(@model.title(thing))
          "needless" => some(@model.clearing_title(place, thing) else @model.title(thing))
          else => none
        })
        .sorted()
  }
}

fn Season.check_preview(self, place: Place, level: Level) {
  var after = copy @model
  _ = after.apply(:set_level([place], level, ""))
  changed = @model.plans.keys()
    .filter(thing => after.standing(place, thing) != @model.standing(place, thing))
    .map(thing => after.standing(place, thing).replace("to_check", "not_required"))
  effect = @client(:office).send(Server.alerts.preview([@id(place)], level))[0]
  expect [effect.step_up, effect.wind_down, effect.kept, effect.dropped]
    == ["missing", "needless", "in_place", "not_required"].map(
      name => changed.count(it => it == name)
    )
}

// Most reports are ones that the board offers, or a season would be nearly all refusals.
fn choose_step(edit rng: random.Rng, model: Model) -> Step {
  (place, level) = (pick(edit rng, Place.all), pick(edit rng, Level.all))
  note: Text = pick(edit rng, ["", "Rain", "No crew"])
  roll = rng.below(115)
  if roll < 10 or model.plans.size == 0 {
    verb = pick(edit rng, ["Start", "Ready", "ready"])
    return :define(pick(edit rng, Thing.all), level, 1 + rng.below(3), verb)
  }

  thing = pick(edit rng, model.plans.keys())
  var allowed = List<Step>(), all = List<Step>()
  action = pick(edit rng, Action.all)
  for person in Person.all {
    for other_place in Place.all {
      for other_thing in model.plans.keys() {
        step: Step = :report(person, other_place, other_thing, action, note)
        all.push(step)
        if model.offers(person, other_place, other_thing, action) { allowed.push(step) }
      }
    }
  }

  match roll {
    10..18 => :set_retired(thing, rng.below(3) == 0)
    18..28 => :set_level([place], level, note)
    28..36 => :set_level([place, pick(edit rng, Place.all), pick(edit rng, Place.all)], level, note)
    36..42 => :post(pick(edit rng, Person.all[1..]), if rng.below(5) == 0 { none } else { place })
    42..50 => :pass(1 + rng.below(2))
    50..52 => :restart
    52..64 => pick(edit rng, all)
    64..67 => :rename(pick(edit rng, Person.all), pick(edit rng, ["ann", "Meera"]))
    67..70 => :acknowledge(pick(edit rng, Person.all), place)
    70..82 => {
      officer = pick(edit rng, Person.all[1..])
      :acknowledge(officer, model.posts.get(officer) else place)
    }
    else => pick(edit rng, if allowed.is_empty() { all } else { allowed })
  }
}

test "three districts match the model through a season of every kind of step" (seed: sim.Seed) {
  set_time_limit(10m)
  play(() => {
    var season = Season([:ann, :bo, :cy]), rng = random.new(seed)
    for (officer, place) in [(Person.ann, Place.idukki), (:bo, :kollam), (:cy, :idukki)] {
      season.play(:post(officer, place))
    }

    for _ in 0..92 {
      step = choose_step(edit rng, season.model)
      if step is :set_level(places, level, _) { season.check_preview(places[0], level) }
      season.play(step)
      season.check_no_measure_is_lost()
      season.check_totals()
      season.check_board(pick(edit rng, Person.all), pick(edit rng, Place.all))
      for officer, place in season.model.posts { season.check_board(officer, place) }
    }

    for place in Place.all {
      season.check_board(:office, place)
      expect season.log(place) == season.model.log.filter(line => line.0 == place)
    }
  })
}
