import calls { Edit }
import test_tabs { css }
import server/scenarios { kill, start }
import ./account
import ./main { play }
import ./sample { camps, desk, set_up, set_up_monsoon }

with scenarios

test "the log says who did what, newest first, and only in its own district" with test_tabs {
  play(() => {
    sample = set_up()
    sample.set_level(:red, "Cloudburst")
    sample.ann.send(sample.report(:hold_up, "camps", "No keys"))
    sample.ann.send(sample.report(:hold_up, "camps"))
    sample.ann.send(sample.report(:put_in_place, "camps"))
    sample.set_level(:yellow)
    sample.ann.send(sample.report(:stand_down, "camps", "All home"))
    tab = sample.ann.open_tab("/")
    tab.click("Log")
    expect tab.texts(css(".what")) == [
      "Acknowledged the latest notice",
      "Stood down: Start camps",
      "Lowered from Red to Yellow",
      "Put in place: Start camps",
      "No longer held up: Start camps",
      "Acknowledged the latest notice",
      "Held up: Start camps",
      "Raised from Green to Red",
    ]
    expect tab.texts(css(".note")) == ["All home", "No keys", "Cloudburst"]
    expect tab.texts(css(".author"))[..3] == ["ann", "ann", "State coordinator"]
    expect sample.bo.open_tab("/districts/{sample.kollam}/log")
      .is_visible("Nothing has happened here yet.")
    expect sample.bo.send(Server.history.page(sample.idukki, none)) fails e and e.kind is :forbidden
  })
}

test "a withdrawn advisory reads as a new one, and a wind-down's hold-up goes by its duty"
    with test_tabs {
  play(() => {
    sample = set_up_monsoon()
    sample.set_level(:red, "Landslide")
    sample.ann.send(sample.report(:put_in_place, camps))
    sample.set_level(:red)
    sample.set_level(:orange)
    sample.ann.send(sample.report(:hold_up, camps, "No buses"))
    expect sample.ann.open_tab("/districts/{sample.idukki}/log").texts(css(".what"))[..4] == [
      "Acknowledged the latest notice",
      "Held up: Open the relief camps",
      "Lowered from Red to Orange",
      "New advisory at Red",
    ]
  })
}

test "the log's second page starts where the first one ends" with test_tabs {
  play(() => {
    sample = set_up()
    for number in 1..=52 { sample.set_level(:green, "Bulletin {number}") }
    tab = sample.office.open_tab("/districts/{sample.idukki}/log")
    expect tab.texts(css(".note")).last() == "Bulletin 3"
    tab.click("Older")
    expect tab.texts(css(".note")) == ["Bulletin 2", "Bulletin 1"]
  })
}

test "an entry and a reopening keep the name that their author had" with test_tabs {
  play(() => {
    sample = set_up(:typical)
    sample.set_level(:red)
    sample.set_level(:orange)
    sample.ann.send(sample.report(:put_in_place, desk))
    sample.office.send(sample.report(:reopen, desk, "Nobody answers"))
    _ = sample.office.send(Server.account.rename(Edit.of("State coordinator", "Meera")))
    sample.set_level(:yellow)
    if each(false, true) {
      kill()
      start([])
    }

    tab = sample.ann.open_tab("/districts/{sample.idukki}/log")
    expect tab.texts(css(".author"))
      == ["Meera", "State coordinator", "ann", "ann", "State coordinator", "State coordinator"]
    tab.click("Back to the board")
    expect tab.has_text(css(".reopened"), "Reopened by State coordinator")
  })
}
