import calls
import test_tabs { css }
import server/scenarios { wait }
import ./districts
import ./main { play }
import ./people { invited }
import ./playbook
import ./sample { set_up }

with scenarios

test "the coordinator sees each district's gaps, and the state's totals" with test_tabs {
  play(() => {
    sample = set_up()
    sample.office.send(Server.districts.add("Wayanad\nAlappuzha"))
    kollam: List<Alert> = [sample.bo.send(Server.boards.one(sample.kollam)).alert]
    sample.office.send(Server.alerts.set_level(calls.Seen.of(kollam), :red, ""))
    sample.set_level(:orange)
    for thing in ["desk", "camps"] { sample.ann.send(sample.report(:put_in_place, thing)) }
    sample.ann.send(sample.report(:hold_up, "camps", "Ten families are still here"))
    wait(5h)  // Only the boats have longer than this.

    tab = sample.office.open_tab("/")
    expect tab.texts(css(".spread li")) == ["1 at Red", "1 at Orange", "2 at Green"]
    expect tab.texts(css(".stats dd")) == ["6", "4", "1", "1"]
    expect tab.texts(css("tbody a")) == ["Kollam", "Idukki", "Alappuzha", "Wayanad"]
    expect tab.texts(css(".tally")).join(" ") == "4 3 0 0 2 1 1 0 0 0 0 0 0 0 0 0"
    expect tab.texts(css("tbody .badge")) == ["1 held up", "No officer", "No officer"]
    marks = [1, 2, 3, 4].map(
      n => tab.attribute(css("tbody tr:nth-child(2) .mark:nth-child({n})"), "data-tip") else ""
    )
    expect marks == [
      "Start desk: In place",
      "Start boats: Missing",
      "Start pumps: Missing",
      "Start camps: Running needlessly",
    ]

    sample.ann.send(sample.report(:put_in_place, "pumps"))
    tab.reload()
    expect tab.texts(css(".stats dd")) == ["5", "3", "1", "2"]
  })
}

test "a retired duty adds nothing to the state board until it's in place" with test_tabs {
  play(() => {
    sample = set_up()
    sample.set_level(:red)
    sample.office.send(Server.playbook.set_retired(calls.Seen.of(sample.duty("desk")), true))
    tab = sample.office.open_tab("/")
    expect tab.count(css("tbody .mark")) == 3 + 3
    expect tab.texts(css(".stats dd")) == ["3", "0", "0", "0"]
    sample.ann.send(sample.report(:put_in_place, "desk"))
    tab.reload()
    expect tab.count(css("tbody .mark")) == 4 + 3
  })
}

test "an officer starts at their own district, or is told that they have none" with test_tabs {
  play(() => {
    expect set_up().bo.open_tab("/").texts(css("h1")) == ["Kollam"]
    expect invited("cy").0.open_tab("/").is_visible("You haven't been posted to a district yet")
  })
}
