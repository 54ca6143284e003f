import sim
import tasks
import test_tabs { css }
import server/scenarios { wait }
import ./account { signed_in }
import ./main { play }
import ./people { invited }
import ./sample { define, set_up }

with scenarios

test "each level lists its own duties, and counts the lower ones too" with test_tabs {
  play(() => {
    tab = set_up().ann.open_tab("/playbook")
    expect tab.texts(css(".level-orange h3")) == ["Start boats", "Start pumps"]
    expect tab.texts(css(".level-orange .undo")) == ["End boats", "End pumps"]
    expect tab.texts(css(".tier-count"))
      == ["0 duties, 0 in all", "1 duty, 1 in all", "2 duties, 3 in all", "1 duty, 4 in all"]
    expect tab.count(css("main button")) == 0
  })
}

test "the coordinator adds a duty, moves it, retires it and restores it" with test_tabs {
  play(() => {
    tab = set_up().office.open_tab("/playbook")
    tab.click("Add a duty at Red")
    tab.type("Duty", "START DESK")
    tab.type("Wind-down task", "Reopen schools")
    tab.click("Add duty")
    expect tab.is_visible("Another duty has that title.")
    tab.type("Duty", "Close schools")
    tab.click("Add duty")
    expect tab.texts(css(".level-red h3")) == ["Start camps", "Close schools"]

    tab.click("Edit Close schools")
    tab.type("Required from", "Yellow")
    tab.type("Hours allowed", "0")
    tab.click("Save")
    expect tab.is_visible("Allow from 1 to 720 hours.")
    tab.type("Hours allowed", "12")
    tab.click("Save")
    expect tab.texts(css(".level-yellow h3")) == ["Start desk", "Close schools"]

    tab.click("Retire Close schools")
    tab.click("Retire")
    expect tab.texts(css(".retired h3")) == ["Close schools"]
    expect tab.texts(css(".level-red .tier-count")) == ["1 duty, 4 in all"]
    tab.click("Restore Close schools")
    tab.click("Restore")
    expect tab.texts(css(".level-red .tier-count")) == ["1 duty, 5 in all"]
  })
}

test "a duty that has changed isn't edited or retired from a screen that's behind" {
  play(() => {
    sample = set_up()
    (office, desk) = (sample.office, sample.duty("desk"))
    _ = office.send(
      Server.playbook.update(desk.id, Edit.of(desk.definition, define(:red, "desk", 2)))
    )
    late_edit = Server.playbook.update(desk.id, Edit.of(desk.definition, define(:green, "desk", 2)))
    expect office.send(late_edit) fails e and e.code == "changed_elsewhere"
    expect office.send(Server.playbook.set_retired(Seen.of(desk), true)) fails e
      and e.code == "changed_elsewhere"
  })
}

test "a late retirement doesn't undo a duty's being restored" {
  play(() => {
    sample = set_up()
    late = Server.playbook.set_retired(Seen.of(sample.duty("desk")), true)
    for is_retired in [true, false] {
      sample.office.send(Server.playbook.set_retired(Seen.of(sample.duty("desk")), is_retired))
    }

    expect sample.office.send(late) fails e and e.code == "changed_elsewhere"
    expect not sample.duty("desk").is_retired
  })
}

test "an officer can't change the playbook, or read it without a posting" {
  play(() => {
    sample = set_up()
    (ann, desk, other) = (sample.ann, sample.duty("desk"), define(:red, "other", 1))
    expect ann.send(Server.playbook.add(other)) fails e and e.kind is :forbidden
    expect ann.send(Server.playbook.update(desk.id, Edit.of(desk.definition, other))) fails e
      and e.kind is :forbidden
    expect ann.send(Server.playbook.set_retired(Seen.of(desk), true)) fails e
      and e.kind is :forbidden
    expect invited("cy").0.send(Server.playbook.list()) fails e
      and e.message == "You haven't been posted to a district yet."
  })
}

test "an empty playbook can start from typical duties, once" with test_tabs {
  play(() => {
    office = signed_in("admin")
    tab = office.open_tab("/playbook")
    tab.click("Start from typical duties")
    expect tab.texts(css(".level-red .tier-count")) == ["3 duties, 10 in all"]
    expect office.send(Server.playbook.add_typical()) fails e
      and e.message == "The playbook already has duties."
  })
}

test "before editing or retiring a duty, the coordinator sees how widely it's in place"
    with test_tabs {
  play(() => {
    sample = set_up()
    sample.ann.send(sample.report(:put_in_place, "desk"))
    tab = sample.office.open_tab("/playbook")
    tab.click(each("Edit Start desk", "Retire Start desk"))
    expect tab.has_text(css("dialog"), "in place in 1 district,")
  })
}

test "a duty keeps both of its titles while it's in place" {
  play(() => {
    (sample, desk) = (set_up(:typical), "Staff a night desk")
    sample.set_level(:red)
    sample.ann.send(sample.report(:put_in_place, desk))
    before = sample.duty(desk)
    expect sample.edit_duty(desk, it => {
      it.title = each("Sound the sirens", "Staff a Night Desk", "Staff a night desk ")
      it.hours_allowed = 2
    }) fails e and e.message.contains("add the new duty first")

    expect sample.edit_duty(desk, it => { it.undo_title = "Silence the sirens" }) fails e
      and e.message.contains("add the new duty first")
    expect sample.duty(desk) == before and before.definition.hours_allowed == 6

    sample.edit_duty(desk, it => {
      it.hours_allowed = 2
      it.undo_how = "Lock up"
    })

    expect sample.card(desk).subject.definition
      == Definition { ..before.definition, hours_allowed: 2, undo_how: "Lock up" }

    sample.set_level(:green)
    expect sample.edit_duty(desk, it => { it.title = "Sound the sirens" }) fails _
    sample.ann.send(sample.report(:stand_down, desk))
    sample.edit_duty(desk, it => { it.title = "Sound the sirens" })
    expect sample.duty("Sound the sirens").id == before.id
  })
}

test "the form locks a running duty's titles, and saves the rest" with test_tabs {
  play(() => {
    sample = set_up()
    sample.ann.send(sample.report(:put_in_place, "desk"))
    tab = sample.office.open_tab("/playbook")
    tab.click("Edit Start boats")
    expect tab.is_enabled("Duty") and tab.is_enabled("Wind-down task")
    expect not tab.has_text(css("dialog"), "locked")
    tab.click("Cancel")

    tab.click("Edit Start desk")
    expect tab.is_disabled("Duty") and tab.is_disabled("Wind-down task")
    expect tab.has_text(css("dialog"), "its title and its wind-down task are locked")
    expect tab.has_text(css("dialog"), "add the new duty first, and then retire this one")
    tab.type("Required from", "Green")
    tab.type("Hours allowed", "9")
    tab.type("How to do it (optional)", "Two people")
    tab.type("How to undo it (optional)", "Lock up")
    tab.click("Save")
    expect sample.card("desk").subject.definition
      == Definition { ..define(:green, "desk", 9), how: "Two people", undo_how: "Lock up" }
    expect sample.things(:in_place) == ["desk"]
  })
}

test "a title that's being retyped when the lock comes is refused, and can be put back"
    with test_tabs {
  play(() => {
    sample = set_up()
    tab = sample.office.open_tab("/playbook")
    tab.click("Edit Start desk")
    tab.type("Duty", "Sound the sirens")
    tab.type("Hours allowed", "9")
    sample.ann.send(sample.report(:put_in_place, "desk"))
    wait(5s)
    expect tab.is_disabled("Wind-down task")
    tab.click("Save")
    expect tab.has_text(css("dialog"), "Nothing was saved.")
    expect sample.duty("desk").definition == define(:yellow, "desk", 2)
    tab.type("Duty", "Start desk")
    tab.click("Save")
    expect sample.duty("desk").definition == define(:yellow, "desk", 9)
  })
}

test "when a new title races a report, just one of them is saved" (_seed: sim.Seed) {
  play(() => {
    sample = set_up()
    desk = sample.duty("desk")
    requests = [
      sample.ann.new_call(sample.report(:put_in_place, "desk")),
      sample.office.new_call(
        Server.playbook.update(desk.id, Edit.of(desk.definition, define(:yellow, "sirens", 2)))
      ),
    ]
    replies = simulate(only: [], () => tasks.map_index(2, i => requests[i].send()))
    card = sample.board().cards[0]
    outcome =
      (replies[0].status(), replies[1].status(), card.subject.definition.title[..], card.standing)
    expect outcome is (200, 400, "Start desk", :needless)
      | (400, 200, "Start sirens", :not_required)
  })
}
