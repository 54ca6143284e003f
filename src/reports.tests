import calls { Edit }
import sim
import tasks
import server/scenarios { anonymous, kill, start, wait }
import ../share/levels { Level }
import ./alerts { Alert }
import ./history
import ./main { play }
import ./people { Assignment, invited }
import ./playbook
import ./sample { define, set_up }

with scenarios

test "lowering a level winds down only what was put in place" {
  play(() => {
    sample = set_up()
    sample.set_level(:red)
    for thing in ["desk", "pumps", "camps"] { sample.ann.send(sample.report(:put_in_place, thing)) }
    sample.set_level(:yellow)
    expect sample.things(:needless) == ["pumps", "camps"]
    expect sample.things(:in_place) == ["desk"] and sample.things(:missing).is_empty()
    sample.ann.send(sample.report(:stand_down, "camps"))
    expect sample.things(:needless) == ["pumps"]
  })
}

test "a measure that's required again can't be stood down from an old screen" {
  play(() => {
    sample = set_up()
    sample.set_level(:orange)
    sample.ann.send(sample.report(:put_in_place, "boats"))
    sample.set_level(:yellow)
    standing_down = sample.report(:stand_down, "boats")
    sample.set_level(each(:orange, :red))
    expect sample.ann.send(standing_down) fails e
      and e.message == "That's required now, so it has to stay in place."
    expect sample.things(:in_place) == ["boats"] and sample.card("boats").opened_at is none
  })
}

test "work that's reported just after the level drops gets its wind-down task" {
  play(() => {
    sample = set_up()
    sample.set_level(:red)
    reporting = sample.report(:put_in_place, "camps")
    sample.set_level(:green)
    sample.ann.send(reporting)
    expect sample.things(:needless) == ["camps"] and sample.card("camps").opened_at is not none
  })
}

test "a late stand-down doesn't end a measure that has been put in place afresh" {
  play(() => {
    sample = set_up()
    sample.ann.send(sample.report(:put_in_place, "boats"))
    late = sample.report(:stand_down, "boats")
    sample.ann.send(sample.report(:stand_down, "boats"))
    wait(1m)
    sample.ann.send(sample.report(:put_in_place, "boats"))
    expect sample.ann.send(late) fails e and e.code == "changed_elsewhere"
  })
}

test "a late report doesn't bring back a measure that has been stood down or reopened" {
  play(() => {
    sample = set_up()
    (cy, _) = invited("cy", district_id: sample.idukki)
    sample.set_level(:yellow)
    late = sample.report(:put_in_place, "desk")
    cy.send(sample.report(:put_in_place, "desk"))
    if each(false, true) {
      sample.office.send(sample.report(:reopen, "desk", "Nobody answers"))
    } else {
      sample.set_level(:green)
      cy.send(sample.report(:stand_down, "desk"))
      sample.set_level(:yellow)
    }

    expect sample.ann.send(late) fails e and e.code == "changed_elsewhere"
    expect sample.things(:missing) == ["desk"]
  })
}

test "an officer doesn't clear or replace a hold-up that they haven't seen" {
  play(() => {
    sample = set_up()
    (cy, _) = invited("cy", district_id: sample.idukki)
    sample.set_level(:orange)
    sample.ann.send(sample.report(:hold_up, "boats", "No diesel"))
    late = sample.report(:hold_up, "boats", each("", "Diesel is on its way"))
    cy.send(sample.report(:hold_up, "boats", "The bridge is down"))
    expect sample.ann.send(late) fails e and e.code == "changed_elsewhere"
    expect sample.card("boats").holdup?.note == "The bridge is down"
  })
}

test "only the district's own officers report, and not once they've moved" {
  play(() => {
    sample = set_up()
    (moved, moved_id) = invited("cy", district_id: sample.idukki)
    moved.send(sample.report(:put_in_place, "camps"))
    move =
      Edit.of(Assignment { district_id: sample.idukki }, Assignment { district_id: sample.kollam })
    _ = sample.office.send(Server.people.assign(moved_id, move))
    for call in [sample.report(:put_in_place, "desk"), sample.report(:stand_down, "camps")] {
      for other in [copy sample.bo, copy sample.office, copy moved] {
        expect other.send(call) fails e and e.kind is :forbidden
      }

      expect anonymous().send(call) fails e and e.kind is :signed_out
    }

    expect sample.card("camps").placed?.author == "cy"
  })
}

test "only a coordinator reopens a duty, and has to say why" {
  play(() => {
    sample = set_up()
    sample.set_level(:yellow)
    sample.ann.send(sample.report(:put_in_place, "desk"))
    expect sample.ann.send(sample.report(:reopen, "desk", "Oops")) fails e
      and e.message == "Only a coordinator can reopen a duty."
    expect sample.office.send(sample.report(:reopen, "desk", " ")) fails e
      and e.message == "Give a reason."
    sample.office.send(sample.report(:reopen, "desk", "Nobody answers"))
    expect sample.things(:missing) == ["desk"]
  })
}

test "a duty that's retired or moved up is wound down where it's in place" {
  play(() => {
    sample = set_up()
    sample.set_level(:orange)
    for thing in ["desk", "boats"] { sample.ann.send(sample.report(:put_in_place, thing)) }
    for thing in ["desk", "pumps"] { sample.retire(thing) }

    boats = sample.duty("boats")
    _ = sample.office.send(
      Server.playbook.update(boats.id, Edit.of(boats.definition, define(:red, "boats", 6)))
    )
    expect sample.things(:needless) == ["boats", "desk"] and sample.things(:missing).is_empty()
    expect sample.office.send(Server.playbook.count_in_place(boats.id)) == 1
    sample.ann.send(sample.report(:stand_down, "desk"))
    expect sample.things(:needless) == ["boats"]
    expect sample.things(:not_required) == ["camps", "desk", "pumps"]
  })
}

test "of two officers who report at once, one is told that it's done" (_seed: sim.Seed) {
  play(() => {
    sample = set_up()
    officers = [copy sample.ann, invited("cy", district_id: sample.idukki).0]
    call = sample.report(:put_in_place, "desk")
    replies = simulate(only: [], () => tasks.map_index(2, i => officers[i].post_call(call)))
    expect replies.count(reply => reply.status() == 200) == 1
    expect replies.count(reply => reply.contains("already been put in place")) == 1
  })
}

test "when a stand-down races a rise, the measure either stays or is asked for again" (
  _seed: sim.Seed,
) {
  play(() => {
    sample = set_up()
    sample.ann.send(sample.report(:put_in_place, "desk"))
    seen: List<Alert> = [sample.board().alert]
    racers = [
      (copy sample.ann, sample.report(:stand_down, "desk")),
      (copy sample.office, Server.alerts.set_level(Seen.of(seen), :red, "")),
    ]
    replies = simulate(only: [], () => tasks.map_index(2, i => racers[i].0.post_call(racers[i].1)))
    expect replies[1].status() == 200
    expect (replies[0].status(), sample.card("desk").standing) is (200, :missing) | (403, :in_place)
  })
}

test "a report is saved once, with its task closed and its acknowledgement, even if the server crashes" {
  play(() => {
    sample = set_up()
    sample.set_level(:yellow)
    (ann, call) =
      (sample.ann.with_header("idempotency-key", "k"), sample.report(:put_in_place, "desk"))
    _ = simulate(() => ann.post_call(call))
    expect (sample.board().hearing is :acknowledged(_, _)) == (sample.things(:in_place) == ["desk"])
    ann.send(call)
    expect ann.send(Server.history.page(sample.idukki, none)).lines.map(line => line.event)
      is [:acknowledged, :reported(_, _), :level_set(_, _)]
    expect sample.things(:in_place) == ["desk"] and sample.card("desk").opened_at is none
  })
}

type Thing = desk | boats | pumps | camps
type Step = level(Level) | put(Thing) | end(Thing) | restart

// This is written out by hand, so that it shares nothing with the server.
fn things_at(level: Level) -> List<Thing> {
  match level {
    :green => []
    :yellow => [:desk]
    :orange => [:desk, :boats, :pumps]
    :red => [:desk, :boats, :pumps, :camps]
  }
}

test "the board matches a plain model through any season" (steps: List<Step>) {
  set_time_limit(5m)
  play(() => {
    sample = set_up()
    var required = List<Thing>(), running = Set<Thing>()
    for step in steps {
      match step {
        :level(level) => {
          sample.set_level(level)
          required = things_at(level)
        }
        :put(thing) => {
          expect (sample.ann.send(sample.report(:put_in_place, thing.name)) fails _)
            == running.has(thing)
          _ = running.add(thing)
        }
        :end(thing) => {
          may_end = running.has(thing) and not required.has(thing)
          expect (sample.ann.send(sample.report(:stand_down, thing.name)) fails _) != may_end
          if may_end { _ = running.swap_remove(thing) }
        }
        :restart => {
          before = sample.board()
          kill()
          start([])
          expect sample.board() == before
        }
      }

      missing = required.filter(thing => not running.has(thing))
      needless = Thing.all.filter(thing => running.has(thing) and not required.has(thing))
      expect sample.things(:missing) == missing.map(thing => Text(thing.name))
      expect sample.things(:needless) == needless.map(thing => Text(thing.name))
      expect sample.board().cards.all(card => card.standing.is_task == (card.opened_at is not none))
    }
  })
}
