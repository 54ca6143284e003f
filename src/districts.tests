import test_tabs { css }
import server/scenarios
import ./account { signed_in }
import ./main { play }
import ./open_tasks
import ./playbook
import ./sample { define, set_up }

with scenarios

test "pasted districts are listed by name" with test_tabs {
  play(() => {
    tab = signed_in("admin").open_tab("/")
    tab.click("Add districts")
    tab.type("Names, one on each line", " Wayanad \n\nidukki\nKollam")
    tab.click("Add")
    expect tab.texts(css("tbody a")) == ["idukki", "Kollam", "Wayanad"]
  })
}

test "if one name is blank, too long or taken, no district is added" {
  play(() => {
    office = signed_in("admin")
    office.send(Server.districts.add("Idukki"))
    for (names, message) in [
      (" \n", "Enter at least one name."),
      ("Kollam\n{"x".repeat(41)}", "Put one name on each line, of up to 40 characters."),
      ("Kollam\nIDUKKI", "There can't be two districts called IDUKKI."),
      ("Kollam\nkollam", "There can't be two districts called kollam."),
    ] {
      expect office.send(Server.districts.add(names)) fails e and e.message == message
    }

    expect office.send(Server.districts.list()).size == 1
  })
}

test "a district is renamed, and removed along with its tasks" with test_tabs {
  play(() => {
    office = signed_in("admin")
    office.send(Server.districts.add("Idukki\nQuilon"))
    _ = office.send(Server.playbook.add(define(:green, "reports", 24)))
    tab = office.open_tab("/")
    for step in ["Quilon", "More", "Rename district"] { tab.click(step) }
    tab.type("Name", "idukki")
    tab.click("Save")
    expect tab.is_visible("There can't be two districts called idukki.")
    tab.type("Name", "Kollam")
    tab.click("Save")
    expect tab.texts(css("h1")) == ["Kollam"]

    for step in ["More", "Remove district", "Remove"] { tab.click(step) }
    expect tab.texts(css("tbody a")) == ["Idukki"]
    expect office.send(Server.open_tasks.list()).map(task => task.district) == ["Idukki"]
  })
}

test "a district with officers or a log stays, and an officer can't change the list" {
  play(() => {
    sample = set_up()
    (office, ann) = (sample.office, sample.ann)
    removing = Server.districts.remove(Seen.of(NamedDistrict { id: sample.idukki, name: "Idukki" }))
    expect office.send(removing) fails e and e.message == "Post its officers elsewhere first."
    sample.set_level(:yellow)
    expect office.send(removing) fails e and e.message.contains("has a log to keep")

    expect ann.send(removing) fails e and e.kind is :forbidden
    expect ann.send(Server.districts.add("Wayanad")) fails e and e.kind is :forbidden
    expect ann.send(Server.districts.rename(sample.idukki, Edit.of("Idukki", "Mine"))) fails e
      and e.kind is :forbidden
  })
}
