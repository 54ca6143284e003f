// Acknowledging a notice, with the button or by a report.
import calls { Seen }
import random
import sim
import tasks
import test_tabs { BrowserTab, css }
import server/scenarios { TestClient, checkpoint, kill, start, wait }
import ./account { signed_in }
import ./alerts { Alert }
import ./boards
import ./chance { pick }
import ./dialogs { is_in_sight }
import ./history
import ./inbox { mails_to }
import ./main { play }
import ./people { invited }
import ./reports
import ./sample {
  Sample, at_ist, camps, desk, waiting_notice, rainfall, schools, set_up, set_up_monsoon,
  wait_until,
}

with scenarios

const also_acknowledges = "This also acknowledges the notice."

// Idukki's log, oldest first, without the rainfall report that it starts with.
fn log(sample: Sample) -> List<Text> {
  lines = sample.office.send(Server.history.page(sample.idukki, none)).lines.reversed()
  lines[1..].map(line => match line.event {
    :level_set(_, now) => Text(now.label)
    :reported(action, _) => "{line.author}: {action.past}"
    :acknowledged => "{line.author}: Acknowledged"
  })
}

fn is_waiting(sample: Sample, id: Str) -> Bool {
  sample.office.send(Server.boards.one(id)).hearing is :waiting(_, _, _)
}

fn mentions_acknowledging(tab: BrowserTab) -> Bool {
  expect tab.count(css("dialog form")) == 1
  tab.has_text(css("dialog"), "cknowledg")
}

// Idukki is at Red with the camps in place, and has acknowledged.
fn set_up_camps() -> Sample {
  sample = set_up_monsoon()
  sample.set_level(:red)
  sample.ann.send(sample.report(:put_in_place, camps))
  expect log(sample) == ["Red", "ann: Put in place", "ann: Acknowledged"]
  sample
}

// The button.

test "one officer acknowledges for the district, once, and it's logged" with test_tabs {
  play(() => {
    sample = set_up()
    cy = invited("cy", district_id: sample.idukki).0
    sample.set_level(:red)
    (anns, offices) =
      (sample.ann.open_tab("/"), sample.office.open_tab("/districts/{sample.idukki}"))
    expect anns.is_visible("Acknowledge") and not offices.is_visible("Acknowledge")
    (acknowledging, cards) = (sample.acknowledgement(sample.idukki), sample.board().cards)
    for other in [copy sample.office, copy sample.bo] {
      expect other.send(acknowledging) fails e and e.kind is :forbidden
    }

    wait(7m)
    cy.open_tab("/").click("Acknowledge")
    expect sample.ann.send(acknowledging) fails e
      and e.message == "There's nothing left to acknowledge."
    expect sample.board().cards == cards
    wait(3s)
    for tab in [anns, offices] {
      expect not tab.is_visible("Acknowledge") and tab.count(css(".waiting")) == 0
      expect tab.has_text(css(".heard"), "Acknowledged by cy, Mar 1, 9:07")
    }

    log = sample.ann.open_tab("/districts/{sample.idukki}/log")
    expect log.texts(css(".what")) == ["Acknowledged the latest notice", "Raised from Green to Red"]
    expect log.texts(css(".author")) == ["cy", "State coordinator"]
  })
}

test "an acknowledgement ends what's required again, and the next notice starts a new wait" {
  play(() => {
    sample = set_up()
    sample.ann.send(sample.report(:put_in_place, "desk"))
    sample.set_level(:yellow)
    sample.ann.send(sample.acknowledgement(sample.idukki))
    wait(1m)
    sample.set_level(:red)
    board = sample.board()
    expect board.hearing is :waiting(_, since, titles)
      and since == board.alert.since
      and titles.is_empty()
  })
}

test "of two officers who acknowledge at once, one is logged" (_seed: sim.Seed) {
  play(() => {
    sample = set_up()
    officers = [copy sample.ann, invited("cy", district_id: sample.idukki).0]
    sample.set_level(:red)
    call = sample.acknowledgement(sample.idukki)
    replies = simulate(only: [], () => tasks.map_index(2, i => officers[i].post_call(call)))
    expect replies.map(reply => reply.status()).sorted() == [200, 400]
    winner = if replies[0].status() == 200 { "ann" } else { "cy" }
    expect sample.board().hearing is :acknowledged(author, _) and author == winner
    expect sample.ann.send(Server.history.page(sample.idukki, none)).lines.size == 2
  })
}

test "a rise that races an acknowledgement is always left to acknowledge" (_seed: sim.Seed) {
  play(() => {
    sample = set_up()
    sample.set_level(:yellow)
    seen: List<Alert> = [sample.board().alert]
    racers = [
      (copy sample.ann, sample.acknowledgement(sample.idukki)),
      (copy sample.office, Server.alerts.set_level(Seen.of(seen), :red, "")),
    ]
    replies = simulate(only: [], () => tasks.map_index(2, i => racers[i].0.post_call(racers[i].1)))
    expect replies[1].status() == 200
    board = sample.board()
    began = if replies[0].status() == 200 { board.alert.since } else { seen[0].since }
    expect board.hearing is :waiting(_, since, _) and since == began
  })
}

// A report that also acknowledges.

test "a report acknowledges for the district, and nobody is chased" with test_tabs {
  play(() => {
    (sample, cy) = (set_up_monsoon(), signed_in("cy"))
    since = checkpoint()
    sample.set_level(:red)
    due_at = sample.card(schools).due_at else panic("it's missing")
    expect at_ist("16:00") <= due_at < at_ist("16:01")
    wait_until("14:10")
    (anns, cys) = (sample.ann.open_tab("/"), cy.open_tab("/"))
    anns.click("Put in place: {camps}")
    expect anns.is_visible(also_acknowledges) and cys.is_visible("Acknowledge")
    expect is_waiting(sample, sample.idukki)
    anns.click("Mark as in place")
    wait(3s)
    for tab in [copy anns, copy cys] {
      expect tab.has_text(css(".heard"), "Acknowledged by ann, Mar 2, 8:40")
      expect not tab.is_visible("Acknowledge")
      tab.close()
    }

    offices = sample.office.open_tab("/")
    expect (offices.texts(css(".stats dt"))[0], offices.texts(css(".stats dd"))[0])
      == ("Not acknowledged", "0")
    offices.close()
    expect log(sample) == ["Red", "ann: Put in place", "ann: Acknowledged"]
    lines = cy.send(Server.history.page(sample.idukki, none)).lines
    expect lines[0].at == lines[1].at

    wait_until("16:00")
    expect sample.card(schools).due_at == due_at and mails_to("admin", since).is_empty()
  })
}

test "a report in a district that isn't waiting is just a report" with test_tabs {
  play(() => {
    (sample, cy) = (set_up_monsoon(), signed_in("cy"))
    sample.set_level(:red)
    wait_until("14:10")
    sample.ann.send(sample.report(:put_in_place, camps))
    wait_until("14:15")
    tab = cy.open_tab("/")
    tab.click("Report a hold-up: {desk}")
    expect not mentions_acknowledging(tab)
    tab.type("What's holding it up?", "No staff")
    tab.click("Tell the coordinator")
    if each(false, true) {
      kill()
      start([])
      tab.reload()
    }

    expect log(sample) == ["Red", "ann: Put in place", "ann: Acknowledged", "cy: Held up"]
    expect tab.has_text(css(".heard"), "Acknowledged by ann, Mar 2, 8:40")
  })
}

test "a refused report acknowledges nothing, and a saved one only its district" with test_tabs {
  play(() => {
    sample = set_up_monsoon()
    sample.set_level(:yellow, of: ["Idukki", "Kollam"])
    tab = sample.bo.open_tab("/")
    tab.click("Report a hold-up: {desk}")
    tab.click("Tell the coordinator")
    expect tab.is_visible("Give a reason.") and is_waiting(sample, sample.kollam)
    tab.type("What's holding it up?", "No staff")
    tab.click("Tell the coordinator")
    expect tab.has_text(css(".heard"), "Acknowledged by bo")
    expect is_waiting(sample, sample.idukki)
  })
}

test "a stand-down acknowledges, and a coordinator's reopening doesn't" with test_tabs {
  play(() => {
    (sample, cy) = (set_up_camps(), signed_in("cy"))
    sample.set_level(:orange)
    anns = sample.ann.open_tab("/")
    anns.click("Stand down: {camps}")
    anns.click("Mark as stood down")
    expect anns.has_text(css(".heard"), "Acknowledged by ann")

    sample.office.send(sample.report(:reopen, rainfall, "None today"))
    cys = cy.open_tab("/")
    expect cys.is_visible("Not acknowledged")
    cys.click("Put in place: {rainfall}")
    cys.click("Mark as in place")
    expect cys.has_text(css(".heard"), "Acknowledged by cy")
  })
}

test "while anything is required again, it takes the button" with test_tabs {
  play(() => {
    sample = set_up_camps()
    sample.set_level(:orange)
    sample.set_level(:red)
    tab = sample.ann.open_tab("/")
    expect tab.texts(css(".required-again li")) == [camps]
    tab.click("Put in place: {schools}")
    expect not mentions_acknowledging(tab)
    tab.click("Mark as in place")
    expect sample.card(schools).standing is :in_place

    sample.ann.send(sample.report(:put_in_place, desk))  // This one asks to acknowledge.
    wait(3s)
    expect tab.is_visible("Not acknowledged") and tab.texts(css(".required-again li")) == [camps]
    tab.click("Acknowledge")
    expect tab.count(css(".waiting")) == 0
    expect log(sample)[5..] == ["ann: Put in place", "ann: Put in place", "ann: Acknowledged"]
  })
}

test "an answer to a check acknowledges" with test_tabs {
  play(() => {
    sample = set_up_camps()
    sample.office.send(sample.report(:reopen, camps, "Gates were locked"))
    sample.set_level(:orange)
    tab = sample.ann.open_tab("/")
    tab.click("It isn't running: {camps}")
    tab.click("Mark as not running")
    expect log(sample)[4..] == ["Orange", "ann: Found not running", "ann: Acknowledged"]
  })
}

test "clearing a hold-up acknowledges" {
  play(() => {
    sample = set_up_camps()
    sample.ann.send(sample.report(:hold_up, desk, "No staff"))
    sample.set_level(:red, "More rain")
    sample.ann.send(sample.report(:hold_up, desk))
    expect log(sample)[4..] == ["Red", "ann: Held up", "ann: Acknowledged"]
  })
}

test "a coordinator's form doesn't mention acknowledging, even while it's waiting" with test_tabs {
  play(() => {
    sample = set_up_monsoon()
    sample.set_level(:red)
    tab = sample.office.open_tab("/districts/{sample.idukki}")
    tab.click("Reopen: {rainfall}")
    expect not mentions_acknowledging(tab)
    sample.office.send(sample.report(:reopen, rainfall, "None today"))
    expect log(sample) == ["Red", "State coordinator: Reopened"]
  })
}

test "a report that names another district's notice acknowledges nothing" {
  play(() => {
    sample = set_up_monsoon()
    sample.set_level(:yellow, of: ["Idukki", "Kollam"])
    kollams = waiting_notice(sample.bo.send(Server.boards.one(sample.kollam)))
    seen = Seen.of(sample.card(desk).subject)
    sample.ann.send(Server.reports.make(seen, :put_in_place, kollams, ""))
    expect sample.bo.send(sample.report(:put_in_place, camps)) fails e and e.kind is :forbidden
    expect is_waiting(sample, sample.idukki) and is_waiting(sample, sample.kollam)
  })
}

test "a notice that comes while the form is open is left to acknowledge" with test_tabs {
  play(() => {
    (sample, was_waiting) = (set_up_monsoon(), each(false, true))
    sample.set_level(:yellow)
    if not was_waiting { sample.ann.send(sample.acknowledgement(sample.idukki)) }
    tab = sample.ann.open_tab("/")
    tab.click("Put in place: {desk}")
    expect mentions_acknowledging(tab) == was_waiting
    sample.set_level(:red)
    wait(5s)
    expect not mentions_acknowledging(tab)
    tab.click("Mark as in place")
    expect sample.card(desk).standing is :in_place and tab.is_visible("Not acknowledged")

    tab.click("Put in place: {camps}")
    expect tab.is_visible(also_acknowledges)
    tab.click("Mark as in place")
    expect tab.has_text(css(".heard"), "Acknowledged by ann")
  })
}

test "a late report is saved without acknowledging, even if the level has come back" {
  play(() => {
    (sample, since) = (set_up_monsoon(), checkpoint())
    sample.set_level(:red)
    late = sample.report(:put_in_place, camps)
    sample.set_level(:orange)
    sample.set_level(:red)
    sample.ann.send(late)
    expect log(sample) == ["Red", "Orange", "Red", "ann: Put in place"]
    wait(31m)
    expect mails_to("admin", since).size == 1
  })
}

test "if a colleague acknowledges while the form is open, it's just a report" with test_tabs {
  play(() => {
    (sample, cy) = (set_up_monsoon(), signed_in("cy"))
    sample.set_level(:red)
    tab = sample.ann.open_tab("/")
    tab.click("Put in place: {camps}")
    cy.send(sample.acknowledgement(sample.idukki))
    wait(5s)
    expect not mentions_acknowledging(tab)
    tab.click("Mark as in place")
    expect log(sample) == ["Red", "cy: Acknowledged", "ann: Put in place"]
  })
}

test "of two officers who report at once, both are saved and the first acknowledges" (
  _seed: sim.Seed,
) {
  play(() => {
    (sample, cy) = (set_up_monsoon(), signed_in("cy"))
    sample.set_level(:red)
    racers = [
      (copy sample.ann, sample.report(:put_in_place, camps)),
      (cy, sample.report(:put_in_place, desk)),
    ]
    replies = simulate(only: [], () => tasks.map_index(2, i => racers[i].0.post_call(racers[i].1)))
    expect replies.all(reply => reply.status() == 200)
    expect log(sample)[1..] is ["ann: Put in place", "ann: Acknowledged", "cy: Put in place"]
      | ["cy: Put in place", "cy: Acknowledged", "ann: Put in place"]
  })
}

test "on a phone, a form that acknowledges shows the level and the advisory" with test_tabs {
  set_time_limit(2m)
  play(() => {
    sample = set_up_monsoon()
    sample.set_level(:yellow)
    sample.ann.send(sample.acknowledgement(sample.idukki))
    tab = sample.ann.open_tab("/")
    tab.resize(390, 800)
    sample.set_level(:red, "Dam opens at noon")
    wait(5s)
    tab.click("Put in place: Post lookouts at rivers and dams")
    expect tab.texts(css("dialog .notice p"))
      == ["Idukki is at Red", "Dam opens at noon", also_acknowledges]
    expect is_in_sight(tab, css("dialog .notice"))
    tab.click("Mark as in place")
    expect sample.board().hearing is :acknowledged("ann", _)
  })
}

// A press of the button that a further notice has overtaken.

test "an officer is stopped once if another notice has come, even back to the same" with test_tabs {
  play(() => {
    sample = set_up()
    sample.set_level(:orange)
    tab = sample.ann.open_tab("/")
    sample.set_level(:yellow)
    sample.set_level(:orange)
    wait(5s)
    tab.click("Acknowledge")
    expect tab.screen().contains("this has changed since you opened it")
    expect sample.board().hearing is :waiting(_, _, _)
    tab.click("Acknowledge")
    expect sample.board().hearing is :acknowledged("ann", _)
  })
}

test "a wait that follows another stops the button only if it came behind a form that hid the first"
    with test_tabs {
  play(() => {
    (sample, cy) = (set_up_monsoon(), signed_in("cy"))
    form = each("hides both", "has closed", "opened first")
    if form != "opened first" { sample.set_level(:yellow) }
    tab = sample.ann.open_tab("/")
    tab.click("Put in place: {camps}")
    if form == "opened first" { sample.set_level(:yellow) }
    wait(3s)
    cy.send(sample.acknowledgement(sample.idukki))
    wait(3s)
    if form == "has closed" { tab.click("Cancel") }
    sample.set_level(:red)
    wait(3s)
    if form != "has closed" { tab.click("Cancel") }

    tab.click("Acknowledge")
    expect is_waiting(sample, sample.idukki) == (form == "hides both")
    expect tab.is_visible(
      "That wasn't saved, because this has changed since you opened it. Please check it and try again."
    ) == (form == "hides both")
  })
}

type Reporting = after_1m | after_11m | late_request | late_reply

test "a report doesn't let the next press acknowledge Red unseen" with test_tabs {
  play(() => {
    (sample, reporting) = (set_up_camps(), each(Reporting.all))
    sample.set_level(:orange)
    tab = sample.ann.open_tab("/")
    if reporting is :after_1m | :after_11m {
      sample.set_level(:red)
      wait(if reporting is :after_1m { 1m } else { 11m })
    }

    tab.click("Put in place: {desk}")
    if reporting is :late_request { tab.set_network(:late_request(5s)) }
    if reporting is :late_reply { tab.set_network(:late_reply(5s)) }
    tab.click("Mark as in place")
    if reporting is :late_request | :late_reply { sample.set_level(:red) }
    wait(10s)
    expect sample.card(desk).standing is :in_place

    tab.click("Acknowledge")
    expect tab.screen().contains("this has changed since you opened it")
    expect is_waiting(sample, sample.idukki) and tab.texts(css(".required-again li")) == [camps]
    wait(1s)
    tab.click("Acknowledge")
    expect sample.board().hearing is :acknowledged("ann", _)
  })
}

// Ann reports a hold-up, and a notice may come at any point of that. Returns whether one did.
fn report_overtaken(
  edit rng: random.Rng,
  sample: Sample,
  cy: TestClient,
  tab: BrowserTab,
  advisory: Str,
) -> Bool {
  tab.click("Report a hold-up: {desk}")
  tab.type("What's holding it up?", "No staff")
  if mentions_acknowledging(tab) {
    Alert { level, advisory: present, .. } = sample.board().alert
    expect tab.texts(css("dialog .notice p"))
      == ["Idukki is at {level.label}", present, also_acknowledges]
  }

  if is_waiting(sample, sample.idukki) and rng.below(3) == 0 {
    cy.send(sample.acknowledgement(sample.idukki))
    wait(2s)
  }

  moment = pick(edit rng, ["never", "never", "before", "request", "reply"])
  if moment == "before" { sample.set_level(:red, advisory) }
  if moment == "request" { tab.set_network(:late_request(5s)) }
  if moment == "reply" { tab.set_network(:late_reply(5s)) }
  wait(2s)
  tab.click("Tell the coordinator")
  if moment is "request" | "reply" { sample.set_level(:red, advisory) }
  wait(6s)
  moment != "never"
}

// A notice is unseen if it came while the board was already saying "Not acknowledged", as far as
// Ann could tell. One that brings those words can't be mistaken for the one before.
test "whatever an officer does meanwhile, just the first press after an unseen notice is stopped" (
  seed: sim.Seed,
) with test_tabs {
  set_time_limit(10m)
  play(() => {
    var rng = random.new(seed), is_unseen = false, long_waits = 0
    (sample, cy) = (set_up_monsoon(), signed_in("cy"))
    sample.set_level(:orange, "Rain")
    tab = sample.ann.open_tab("/")
    for turn in 0..16 {
      was_waiting = is_waiting(sample, sample.idukki)
      var has_notice = false
      match rng.below(10) {
        0 | 1 => {
          sample.set_level(pick(edit rng, [:orange, :red]), "Advisory {turn}")
          has_notice = true
        }
        2..6 => has_notice = report_overtaken(edit rng, sample, cy, tab, "Advisory {turn}")
        6 if was_waiting => cy.send(sample.acknowledgement(sample.idukki))
        7 if is_unseen and long_waits == 0 => {  // An open page makes this slow.
          wait(11m)
          long_waits += 1
        }
        else => if was_waiting {
          tab.click("Acknowledge")
          expect is_waiting(sample, sample.idukki) == is_unseen
          is_unseen = false
        }
      }

      is_unseen = is_waiting(sample, sample.idukki) and (is_unseen or (was_waiting and has_notice))
      wait(2s)
    }
  })
}
