// A district's board, through the page.
import test_tabs { BrowserTab, css }
import server/scenarios { becomes_true, wait }
import ./main { play }
import ./sample { Sample, schools, set_up }

with scenarios

fn open_board(sample: Sample) -> BrowserTab { sample.ann.open_tab("/districts/{sample.idukki}") }

fn titles(tab: BrowserTab, standing: Standing) -> List<Text> {
  tab.texts(css(".lane.is-{standing.name} h3"))
}

test "an officer steps up as the level rises, and stands down as it falls" with test_tabs {
  play(() => {
    sample = set_up()
    tab = open_board(sample)
    expect tab.is_visible("Green: No warning") and tab.is_visible("Nothing is required")

    sample.set_level(:orange, "Dam opens at noon")
    expect becomes_true(10s, () => tab.is_visible("Dam opens at noon"))
    expect tab.count(css(".level-steps .reached")) == 3
    expect titles(tab, :missing) == ["Start desk", "Start pumps", "Start boats"]
    expect titles(tab, :not_required) == ["Start camps"]
    wait(1s)
    for thing in ["desk", "boats"] {
      tab.click("Put in place: Start {thing}")
      tab.type("Where it is, and who to call (optional)", "Ask Ravi about the {thing}")
      tab.click("Mark as in place")
    }

    expect tab.texts(css(".readiness b")) == ["2 of 3"]

    sample.set_level(:yellow)
    expect becomes_true(10s, () => titles(tab, :needless) == ["End boats"])
    expect tab.texts(css(".lane .count")) == ["0", "1", "1", "2"]
    expect tab.texts(css(".readiness b")) == ["1 of 1"]
    expect tab.is_visible("How to end boats") and tab.is_visible("Ask Ravi about the boats")
    expect tab.has_text(css(".is-needless"), "“Start boats” was put in place by ann")
    wait(1s)
    tab.click("Stand down: Start boats")
    tab.click("Mark as stood down")
    expect tab.is_visible("Nothing to wind down.") and titles(tab, :in_place) == ["Start desk"]
  })
}

test "a card shows when it's due, and turns overdue by itself" with test_tabs {
  play(() => {
    sample = set_up()
    sample.set_level(:yellow)
    tab = open_board(sample)
    expect tab.has_text(css(".clock"), "Due Mar 1, 11:00")
    tab.close()
    wait(119m)
    later = open_board(sample)
    expect later.count(css(".overdue")) == 0
    expect becomes_true(2m, () => later.has_text(css(".clock"), "Was due"))
  })
}

test "a report gets through once, whatever the network does" with test_tabs {
  play(() => {
    sample = set_up()
    sample.set_level(:yellow)
    tab = open_board(sample)
    tab.click("Put in place: Start desk")
    tab.set_network(each(:lost_request(1), :lost_reply(1), :repeat(5s)))
    tab.click("Mark as in place")
    wait(45s)
    expect titles(tab, :in_place) == ["Start desk"] and tab.count(css("dialog")) == 0
  })
}

test "the coordinator can only reopen, and another district's officer sees nothing" with test_tabs {
  play(() => {
    sample = set_up()
    sample.set_level(:orange)
    for thing in ["desk", "camps"] { sample.ann.send(sample.report(:put_in_place, thing)) }
    tab = sample.office.open_tab("/districts/{sample.idukki}")
    expect tab.texts(css(".duty-card button")) == ["Reopen"] and tab.is_visible("Posted here: ann")
    tab.click("Reopen: Start desk")
    tab.type("Why isn't it really in place?", "Nobody answers")
    tab.click("Reopen the duty")
    expect titles(tab, :in_place).is_empty()

    stranger = sample.bo.open_tab("/districts/{sample.idukki}")
    expect stranger.is_visible("You aren't posted to that district.")
  })
}

test "a hold-up shows on its task until it's cleared, or the task goes" with test_tabs {
  play(() => {
    sample = set_up()
    sample.set_level(:orange)
    tab = open_board(sample)
    tab.click("Report a hold-up: Start boats")
    tab.click("Tell the coordinator")
    expect tab.is_visible("Give a reason.")
    tab.type("What's holding it up?", "No diesel")
    tab.click("Tell the coordinator")
    expect tab.has_text(css(".holdup"), "No diesel")
    tab.click("Report a hold-up: Start boats")
    tab.click("Tell the coordinator")
    expect tab.count(css(".holdup")) == 0

    holding = sample.report(:hold_up, "boats", "No crew")
    for other in [copy sample.bo, copy sample.office] {
      expect other.send(holding) fails e and e.kind is :forbidden
    }

    sample.ann.send(holding)
    sample.set_level(:yellow)
    expect sample.ann.send(holding) fails e and e.message == "That task is no longer open."
    sample.set_level(:orange)
    expect sample.card("boats").holdup is none
  })
}

test "a wind-down task dates from the level's drop, and says how to undo the duty" with test_tabs {
  play(() => {
    sample = set_up()
    sample.set_level(:yellow)
    sample.ann.send(sample.report(:put_in_place, "desk"))
    wait(2h)
    sample.set_level(:green)
    tab = open_board(sample)
    expect tab.has_text(css(".clock"), "Needless since Mar 1, 11:00")
    tab.click("Stand down: Start desk")
    expect tab.has_text(css("dialog"), "How to end desk")
  })
}

test "work that's finished just after its duty is retired can be reported" with test_tabs {
  play(() => {
    sample = set_up(:typical)
    sample.set_level(:red)
    sample.retire(schools)
    tab = open_board(sample)
    expect tab.texts(css(".lanes > :last-child summary")) == ["Retired 1"]
    expect not tab.is_visible(schools) and titles(tab, :not_required).is_empty()

    tab.click(css("summary"))
    tab.click("Put in place: {schools}")
    tab.click("Mark as in place")
    expect titles(tab, :needless) == ["Reopen schools and colleges"]
    expect sample.card(schools).opened_at is not none and tab.count(css("summary")) == 0

    tab.click("Stand down: {schools}")
    tab.click("Mark as stood down")
    tab.click(css("summary"))
    expect tab.texts(css("details h3")) == [schools] and titles(tab, :needless).is_empty()
  })
}

test "the banner says since when, and a wind-down card hasn't its level's color" with test_tabs {
  play(() => {
    sample = set_up()
    sample.set_level(:yellow)
    sample.ann.send(sample.report(:put_in_place, "camps"))
    tab = sample.ann.open_tab("/")
    expect tab.has_text(css(".since"), "At this level since Mar 1, 9:00")
    expect tab.texts(css(".is-needless .top span")) == ["Was for Red"]
    expect tab.texts(css(".is-missing .level-chip, .is-needless .level-chip")) == ["Yellow"]
  })
}
