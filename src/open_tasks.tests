import test_tabs { css }
import server/scenarios
import ./main { play }
import ./sample { set_up }

test "the coordinator's list has the open tasks, with the most urgent first"
    with scenarios, test_tabs {
  play(() => {
    sample = set_up()
    tab = sample.office.open_tab("/tasks")
    expect tab.is_visible("Every district has just what its level requires.")
    for thing in ["desk", "camps"] { sample.ann.send(sample.report(:put_in_place, thing)) }
    sample.set_level(:orange)
    sample.ann.send(sample.report(:hold_up, "boats", "No diesel"))
    tab.reload()
    expect tab.texts(css("tbody tr > :nth-child(1)"))
      == ["Start pumps", "Start boats", "Start camps"]
    expect tab.texts(css("tbody .toned")) == ["Missing", "Missing", "Running needlessly"]
    expect tab.texts(css("tbody a")) == ["Idukki", "Idukki", "Idukki"]
    expect tab.has_text(css("tbody tr", showing: "Start boats"), "No diesel")
    expect sample.ann.send(Server.open_tasks.list()) fails e and e.kind is :forbidden
  })
}
