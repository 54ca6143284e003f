import test_tabs { css }
import server/scenarios { anonymous, checkpoint, wait }
import ./boards
import ./inbox { only_mail }
import ./main { play }
import ./sample { at_ist, camps, desk, set_up, set_up_monsoon, wait_until }

with scenarios

test "a level requires its own duties and all lower ones, and leaves no tasks when it drops" {
  play(() => {
    sample = set_up()
    sample.set_level(:orange)
    expect sample.things(:missing) == ["desk", "boats", "pumps"]
    sample.set_level(:red)
    expect sample.things(:missing) == ["desk", "boats", "pumps", "camps"]
    expect sample.bo.send(Server.boards.one(sample.kollam)).cards
      .all(card => card.standing is :not_required)
    sample.set_level(:yellow)
    expect sample.things(:missing) == ["desk"] and sample.things(:needless).is_empty()
  })
}

test "a task is overdue once its hours have passed, and a further rise doesn't restart them" {
  play(() => {
    sample = set_up()
    sample.set_level(:yellow)
    wait(119m)
    sample.set_level(:red)
    expect sample.board().cards.all(card => not card.is_overdue)
    wait(2m)
    expect sample.board().cards.map(card => card.is_overdue) == [true, false, false, false]
    sample.set_level(:green)
    sample.set_level(:yellow)
    expect sample.board().cards.all(card => not card.is_overdue)
  })
}

test "a slip of the level gives the tasks that it ended fresh deadlines, and no hold-ups" {
  play(() => {
    sample = set_up_monsoon()
    sample.set_level(:red)
    sample.ann.send(sample.report(:hold_up, camps, "No buses"))
    wait_until("19:00")
    expect sample.card(camps).is_overdue
    sample.set_level(:orange)
    wait(20s)
    since = checkpoint()
    sample.set_level(:red)
    step_up = only_mail("ann", since)[0]
    for (duty, clock) in [(camps, "22:00"), (desk, "20:00")] {
      expect sample.card(duty).due_at is some(at) and at_ist(clock) <= at < at_ist(clock) + 1m
      expect step_up.has("- {duty}, due at {clock} IST on 2 March")
    }

    expect sample.card(camps).holdup is none
  })
}

test "setting the same level changes only the advisory" {
  play(() => {
    sample = set_up()
    sample.set_level(:orange, "Heavy rain")
    first = sample.board().alert
    wait(1m)
    sample.set_level(:orange, "Dam opens at noon")
    expect sample.board().alert
      == Alert { ..first, advisory: "Dam opens at noon", revision: first.revision + 1 }
  })
}

test "no level is set if one district has changed since it was seen, even to come back" {
  play(() => {
    sample = set_up()
    both = [sample.kollam, sample.idukki].map(id => sample.office.send(Server.boards.one(id)).alert)
    wait(1m)
    sample.set_level(:red)
    sample.set_level(each(:red, :green))
    expect sample.office.send(Server.alerts.set_level(Seen.of(both), :yellow, "")) fails e
      and e.code == "changed_elsewhere"
    expect sample.bo.send(Server.boards.one(sample.kollam)).alert.level is :green
  })
}

test "a late advisory doesn't bring back one that has been withdrawn" {
  play(() => {
    sample = set_up()
    seen: List<Alert> = [sample.board().alert]
    for advisory in ["Dam opens at noon", ""] { sample.set_level(:green, advisory) }
    late = Server.alerts.set_level(Seen.of(seen), :green, "Dam opens at noon")
    expect sample.office.send(late) fails e and e.code == "changed_elsewhere"
    expect sample.board().alert.advisory == ""
  })
}

test "an officer can't set a level or open another district, and a visitor can't open any" {
  play(() => {
    sample = set_up()
    own: List<Alert> = [sample.board().alert]
    expect sample.ann.send(Server.alerts.set_level(Seen.of(own), :red, "")) fails e
      and e.kind is :forbidden
    expect sample.bo.send(Server.boards.one(sample.idukki)) fails e
      and e.message == "You aren't posted to that district."
    expect anonymous().send(Server.boards.one(sample.idukki)) fails e and e.kind is :signed_out
  })
}

test "the coordinator sees what a level would do, and sets it for two districts" with test_tabs {
  play(() => {
    sample = set_up()
    sample.set_level(:red)
    for thing in ["boats", "camps"] { sample.ann.send(sample.report(:put_in_place, thing)) }
    tab = sample.office.open_tab("/")
    tab.click(css("thead input"))
    tab.click("Change level of 2 districts")
    tab.click("Yellow")
    expect tab.texts(css(".effect")) == ["2 to wind down, 1 no longer asked for", "1 to step up"]
    tab.type("Advisory for the officers (optional)", "Easing")
    tab.click("Set to Yellow")
    expect tab.texts(css(".spread li")) == ["2 at Yellow"]
      and sample.board().alert.advisory == "Easing"

    tab.click("Change level of Idukki")
    expect tab.texts(css(".effect")) == ["No change to its tasks"]
    tab.click("Orange")
    expect tab.texts(css(".effect")) == ["1 to step up, 1 wind-down called off"]
    tab.click("Set to Orange")
    expect sample.board().alert.level is :orange and sample.board().alert.advisory == ""
  })
}

test "no advisory is replaced without being on the screen" with test_tabs {
  play(() => {
    sample = set_up()
    sample.set_level(:red, each("", "Heavy rain"))
    tab = sample.office.open_tab("/")
    if each(false, true) {
      tab.click(css("thead input"))
      tab.click("Change level of 2 districts")
    } else {
      tab.click("Change level of Idukki")
    }

    for _ in 0..2 {
      match each("look", "choose", "type", "overtake") {
        "choose" => tab.click(if tab.is_checked("Red") { "Orange" } else { "Red" })
        "type" => tab.type(advisory_label, "Easing")
        "overtake" => sample.set_level(:red, "Dam opens at noon")
        else => {}
      }

      wait(5s)
      saved = sample.board().alert.advisory
      is_replaced = saved != "" and saved != tab.value(advisory_label)
      expect tab.texts(css(".replaced"))
        == if is_replaced { ["This replaces “{saved}”"] } else { List<Text>() }
    }
  })
}

const advisory_label = "Advisory for the officers (optional)"
