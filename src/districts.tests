import test_tabs { css }
import server/scenarios
import ./account { signed_in }
import ./main { play }

with scenarios

test "pasted districts are listed by name" with test_tabs {
  play(() => {
    tab = signed_in("admin").open_tab("/")
    tab.click("Add districts")
    tab.type("Names, one on each line", " Wayanad \n\nidukki\nKollam")
    tab.click("Add")
    expect tab.texts(css("tbody a")) == ["idukki", "Kollam", "Wayanad"]
  })
}

test "if one name is blank, too long or taken, no district is added" {
  play(() => {
    office = signed_in("admin")
    office.send(Server.districts.add("Idukki"))
    for (names, message) in [
      (" \n", "Enter at least one name."),
      ("Kollam\n{"x".repeat(41)}", "Put one name on each line, of up to 40 characters."),
      ("Kollam\nIDUKKI", "There can't be two districts called IDUKKI."),
      ("Kollam\nkollam", "There can't be two districts called kollam."),
    ] {
      expect office.send(Server.districts.add(names)) fails e and e.message == message
    }

    expect office.send(Server.districts.list()).size == 1
  })
}
