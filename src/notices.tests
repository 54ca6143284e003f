import calls { Edit, Seen }
import sim
import tasks
import test_tabs { css }
import server/scenarios { wait }
import ./alerts { Alert }
import ./history
import ./boards
import ./districts
import ./main { play }
import ./people { Assignment, invited }
import ./playbook
import ./sample { Sample, define, set_up }

with scenarios

// How many notices a district has had, if it has acknowledged none.
fn count(sample: Sample, id: Str) -> Int {
  match sample.office.send(Server.boards.one(id)).hearing {
    :no_notice => 0
    :waiting(latest, _, _) => latest.number
    :acknowledged(_, _) => panic("it has acknowledged")
  }
}

fn counts(sample: Sample) -> (Int, Int) {
  (count(sample, sample.idukki), count(sample, sample.kollam))
}

fn required_again(sample: Sample) -> List<Text> {
  if sample.board().hearing is :waiting(_, _, titles) { titles } else { [] }
}

test "a level, an advisory and a change to the tasks each give a notice, and nothing else does" {
  play(() => {
    sample = set_up()
    sample.set_level(:yellow)
    sample.set_level(:yellow, "Showers")
    expect counts(sample) == (2, 0)

    sample.ann.send(sample.report_alone(:hold_up, "desk", "No staff"))
    sample.ann.send(sample.report_alone(:put_in_place, "desk"))
    sample.edit_duty("desk", duty => { duty.hours_allowed = 9 })  // It has no deadline now.
    _ = sample.office.send(Server.districts.rename(sample.idukki, Edit.of("Idukki", "Painavu")))
    _ = invited("cy", district_id: sample.idukki)
    expect counts(sample) == (2, 0)

    sample.edit_duty("boats", duty => { duty.level = :yellow })
    expect counts(sample) == (3, 0)
    _ = sample.office.send(Server.playbook.add(define(:green, "gauges", 1)))
    expect counts(sample) == (4, 1)
  })
}

test "a new district isn't waiting, and one that's waiting can still be removed" with test_tabs {
  play(() => {
    office = set_up().office
    _ = office.send(Server.playbook.add(define(:green, "gauges", 1)))
    office.send(Server.districts.add("Wayanad"))
    wayanad = office.send(Server.districts.list())[2]
    expect office.send(Server.boards.one(wayanad.id)).hearing is :no_notice
    expect office.open_tab("/districts/{wayanad.id}").count(css(".waiting")) == 0

    _ = office.send(Server.playbook.add(define(:green, "radios", 1)))
    expect office.send(Server.boards.one(wayanad.id)).hearing is :waiting(_, _, _)
    office.send(Server.districts.remove(Seen.of(wayanad)))
  })
}

test "a refused change gives no notice" {
  play(() => {
    sample = set_up()
    sample.set_level(:yellow)
    expect sample.office.send(Server.playbook.add(define(:green, "desk", 1))) fails _
    sample.ann.send(sample.report_alone(:put_in_place, "desk"))
    expect sample.office.send(sample.report(:reopen, "desk", "")) fails _
    expect counts(sample) == (1, 0)
  })
}

test "a waiting board says since when, and what's required again" with test_tabs {
  play(() => {
    sample = set_up()
    sample.set_level(:red)
    for thing in ["desk", "boats", "camps"] {
      sample.ann.send(sample.report_alone(:put_in_place, thing))
    }

    wait(1h)
    sample.set_level(:yellow)
    sample.set_level(:orange)
    tab = sample.ann.open_tab("/")
    expect tab.texts(css(".required-again li")) == ["Start boats"]
    expect tab.has_text(css(".waiting"), "since Mar 1, 9:00")
  })
}

test "a measure is required again only while it stays required and in place" {
  play(() => {
    sample = set_up()
    sample.ann.send(sample.report(:put_in_place, "desk"))
    sample.set_level(:yellow)
    sample.set_level(:red)
    expect required_again(sample) == ["Start desk"]

    if each(false, true) {
      sample.office.send(sample.report(:reopen, "desk", "Nobody answers"))
    } else {
      sample.set_level(:green)
      expect required_again(sample).is_empty()
      sample.ann.send(sample.report(:stand_down, "desk"))
      sample.set_level(:red)
    }

    expect required_again(sample).is_empty()
    sample.ann.send(sample.report(:put_in_place, "desk"))
    expect required_again(sample).is_empty()
  })
}

test "one officer acknowledges for the district, once, and it's logged" with test_tabs {
  play(() => {
    sample = set_up()
    cy = invited("cy", district_id: sample.idukki).0
    sample.set_level(:red)
    (anns, offices) =
      (sample.ann.open_tab("/"), sample.office.open_tab("/districts/{sample.idukki}"))
    expect anns.is_visible("Acknowledge") and not offices.is_visible("Acknowledge")
    (acknowledging, cards) = (sample.acknowledgement(sample.idukki), sample.board().cards)
    for other in [copy sample.office, copy sample.bo] {
      expect other.send(acknowledging) fails e and e.kind is :forbidden
    }

    wait(7m)
    cy.open_tab("/").click("Acknowledge")
    expect sample.ann.send(acknowledging) fails e
      and e.message == "There's nothing left to acknowledge."
    expect sample.board().cards == cards
    wait(3s)
    for tab in [anns, offices] {
      expect not tab.is_visible("Acknowledge") and tab.count(css(".waiting")) == 0
      expect tab.has_text(css(".heard"), "Acknowledged by cy, Mar 1, 9:07")
    }

    log = sample.ann.open_tab("/districts/{sample.idukki}/log")
    expect log.texts(css(".what")) == ["Acknowledged the latest notice", "Raised from Green to Red"]
    expect log.texts(css(".author")) == ["cy", "State coordinator"]
  })
}

test "an officer is stopped once if another notice has come, even back to the same" with test_tabs {
  play(() => {
    sample = set_up()
    sample.set_level(:orange)
    tab = sample.ann.open_tab("/")
    sample.set_level(:yellow)
    sample.set_level(:orange)
    wait(5s)
    tab.click("Acknowledge")
    expect tab.screen().contains("this has changed since you opened it")
    expect sample.board().hearing is :waiting(_, _, _)
    tab.click("Acknowledge")
    expect sample.board().hearing is :acknowledged("ann", _)
  })
}

test "an acknowledgement ends what's required again, and the next notice starts a new wait" {
  play(() => {
    sample = set_up()
    sample.ann.send(sample.report(:put_in_place, "desk"))
    sample.set_level(:yellow)
    sample.ann.send(sample.acknowledgement(sample.idukki))
    wait(1m)
    sample.set_level(:red)
    board = sample.board()
    expect board.hearing is :waiting(_, since, titles)
      and since == board.alert.since
      and titles.is_empty()
  })
}

test "of two officers who acknowledge at once, one is logged" (_seed: sim.Seed) {
  play(() => {
    sample = set_up()
    officers = [copy sample.ann, invited("cy", district_id: sample.idukki).0]
    sample.set_level(:red)
    call = sample.acknowledgement(sample.idukki)
    replies = simulate(only: [], () => tasks.map_index(2, i => officers[i].post_call(call)))
    expect replies.map(reply => reply.status()).sorted() == [200, 400]
    winner = if replies[0].status() == 200 { "ann" } else { "cy" }
    expect sample.board().hearing is :acknowledged(author, _) and author == winner
    expect sample.ann.send(Server.history.page(sample.idukki, none)).lines.size == 2
  })
}

test "a rise that races an acknowledgement is always left to acknowledge" (_seed: sim.Seed) {
  play(() => {
    sample = set_up()
    sample.set_level(:yellow)
    seen: List<Alert> = [sample.board().alert]
    racers = [
      (copy sample.ann, sample.acknowledgement(sample.idukki)),
      (copy sample.office, Server.alerts.set_level(Seen.of(seen), :red, "")),
    ]
    replies = simulate(only: [], () => tasks.map_index(2, i => racers[i].0.post_call(racers[i].1)))
    expect replies[1].status() == 200
    board = sample.board()
    began = if replies[0].status() == 200 { board.alert.since } else { seen[0].since }
    expect board.hearing is :waiting(_, since, _) and since == began
  })
}
