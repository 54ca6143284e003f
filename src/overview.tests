import test_tabs { css }
import server/scenarios { wait }
import ./districts
import ./main { play }
import ./people { invited }
import ./sample { schools, set_up, set_up_monsoon, wait_until }

with scenarios

test "the coordinator sees each district's gaps, and the state's totals" with test_tabs {
  play(() => {
    sample = set_up()
    sample.office.send(Server.districts.add("Wayanad\nAlappuzha"))
    sample.set_level(:red, of: ["Kollam"])
    sample.set_level(:orange)
    for thing in ["desk", "camps"] { sample.ann.send(sample.report(:put_in_place, thing)) }
    sample.ann.send(sample.report(:hold_up, "camps", "Ten families are still here"))
    wait(5h)  // Only the boats have longer than this.

    tab = sample.office.open_tab("/")
    expect tab.texts(css(".spread li")) == ["1 at Red", "1 at Orange", "2 at Green"]
    expect tab.texts(css(".stats dd")) == ["1", "6", "4", "1", "1"]
    expect tab.texts(css("tbody a")) == ["Kollam", "Idukki", "Alappuzha", "Wayanad"]
    expect tab.texts(css(".tally")).join(" ") == "4 3 0 0 2 1 1 0 0 0 0 0 0 0 0 0"
    expect tab.texts(css("tbody .badge"))
      == ["Not acknowledged for 5h", "1 held up", "No officer", "No officer"]
    marks = [1, 2, 3, 4].map(
      n => tab.attribute(css("tbody tr:nth-child(2) .mark:nth-child({n})"), "data-tip") else ""
    )
    expect marks == [
      "Start desk: In place",
      "Start boats: Missing",
      "Start pumps: Missing",
      "Start camps: Running needlessly",
    ]

    sample.ann.send(sample.report(:put_in_place, "pumps"))
    tab.reload()
    expect tab.texts(css(".stats dd")) == ["1", "5", "3", "1", "2"]
  })
}

test "a retired duty adds nothing to the state board until it's in place" with test_tabs {
  play(() => {
    sample = set_up()
    sample.set_level(:red)
    sample.retire("desk")
    tab = sample.office.open_tab("/")
    expect tab.count(css("tbody .mark")) == 3 + 3
    expect tab.texts(css(".stats dd")) == ["1", "3", "0", "0", "0"]
    sample.ann.send(sample.report(:put_in_place, "desk"))
    tab.reload()
    expect tab.count(css("tbody .mark")) == 4 + 3
  })
}

test "an officer starts at their own district, or is told that they have none" with test_tabs {
  play(() => {
    expect set_up().bo.open_tab("/").texts(css("h1")) == ["Kollam"]
    expect invited("cy").0.open_tab("/").is_visible("You haven't been posted to a district yet")
  })
}

test "the waiting districts are counted and marked, and lead their level" with test_tabs {
  play(() => {
    sample = set_up_monsoon()
    sample.set_level(:red, of: ["Idukki", "Kollam"])
    sample.ann.send(sample.acknowledgement(sample.idukki))
    wait_until("14:12")
    sample.set_level(:yellow, of: ["Wayanad"])
    wait(5s)
    tab = sample.office.open_tab("/")
    expect tab.texts(css("tbody a")) == ["Kollam", "Idukki", "Wayanad"]
    expect (tab.texts(css(".stats dt"))[0], tab.texts(css(".stats dd"))[0])
      == ("Not acknowledged", "2")
    expect tab.texts(css("tbody .badge"))
      == ["Not acknowledged for 12m", "Not acknowledged for under 1m", "No officer"]

    // A further notice doesn't restart the clock.
    sample.set_level(:orange, of: ["Kollam"])
    wait(1m)
    expect tab.texts(css("tbody a")) == ["Idukki", "Kollam", "Wayanad"]
    expect tab.texts(css("tbody .badge"))
      == ["Not acknowledged for 13m", "Not acknowledged for 1m", "No officer"]
  })
}

test "at one level, waiting comes before overdue, and overdue before the name" with test_tabs {
  play(() => {
    sample = set_up_monsoon()
    sample.set_level(:red, of: ["Idukki", "Kollam", "Wayanad"])
    tab = sample.office.open_tab("/")
    expect tab.texts(css("tbody a")) == ["Idukki", "Kollam", "Wayanad"]  // Wayanad misses the most.
    sample.ann.send(sample.report_alone(:put_in_place, schools))
    wait_until("16:01")
    expect tab.texts(css("tbody a")) == ["Kollam", "Wayanad", "Idukki"]
    sample.bo.send(sample.acknowledgement(sample.kollam))
    wait(3s)
    expect tab.texts(css("tbody a")) == ["Wayanad", "Idukki", "Kollam"]
  })
}

test "on a phone, the first district's name, level and wait need no scrolling" with test_tabs {
  set_time_limit(2m)
  play(() => {
    sample = set_up_monsoon()
    sample.set_level(:red, of: ["Idukki", "Kollam"])
    sample.ann.send(sample.acknowledgement(sample.idukki))
    sample.set_level(:yellow, of: ["Wayanad"])
    tab = sample.office.open_tab("/")
    tab.resize(390, 800)
    expect tab.texts(css("tbody a"))[0] == "Kollam" and not tab.overflows_horizontally(css("main"))
    for part in ["a", ".level-chip", ".badge"] {
      box = tab.bounding_box(css("tbody tr:first-child {part}"))
      expect box.y + box.height < 600.0 and box.x + box.width <= 390.0
    }
  })
}
