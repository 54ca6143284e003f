import test_tabs { css }
import server/scenarios
import ./main { play }
import ./sample { set_up }

with scenarios

test "the log says who did what, newest first, and only in its own district" with test_tabs {
  play(() => {
    sample = set_up()
    sample.set_level(:red, "Cloudburst")
    sample.ann.send(sample.report(:hold_up, "camps", "No keys"))
    sample.ann.send(sample.report(:hold_up, "camps"))
    sample.ann.send(sample.report(:put_in_place, "camps"))
    sample.set_level(:yellow)
    sample.ann.send(sample.report(:stand_down, "camps", "All home"))
    tab = sample.ann.open_tab("/")
    tab.click("Log")
    expect tab.texts(css(".what")) == [
      "Stood down: Start camps",
      "Lowered from Red to Yellow",
      "Put in place: Start camps",
      "No longer held up: Start camps",
      "Held up: Start camps",
      "Raised from Green to Red",
    ]
    expect tab.texts(css(".note")) == ["All home", "No keys", "Cloudburst"]
    expect tab.texts(css(".author"))[..2] == ["ann", "State coordinator"]
    expect sample.bo.open_tab("/districts/{sample.kollam}/log")
      .is_visible("Nothing has happened here yet.")
    expect sample.bo.send(Server.history.page(sample.idukki, none)) fails e and e.kind is :forbidden
  })
}

test "the log's second page starts where the first one ends" with test_tabs {
  play(() => {
    sample = set_up()
    for number in 1..=52 { sample.set_level(:green, "Bulletin {number}") }
    tab = sample.office.open_tab("/districts/{sample.idukki}/log")
    expect tab.texts(css(".note")).last() == "Bulletin 3"
    tab.click("Older")
    expect tab.texts(css(".note")) == ["Bulletin 2", "Bulletin 1"]
  })
}
