import sim
import tasks
import test_tabs { BrowserTab, css }
import server/scenarios { TestClient, anonymous, checkpoint, wait }
import ./account { signed_in }
import ./boards
import ./inbox { mailed_code }
import ./main { play }
import ./people
import ./reset
import ./roles { Role }
import ./sample { set_up }
import ./districts

// Returns someone whom the first coordinator has invited, and their account's id.
pub fn invited(name: Str, role: Role = :officer, district_id: Text? = none) -> (TestClient, Text) {
  (admin, since) = (signed_in("admin"), checkpoint())
  admin.send(Server.people.invite(name, "{name}@example.com", Assignment { role, district_id }))
  anonymous().send(Server.reset.set_password(mailed_code(name, since), "a-password"))
  (signed_in(name), id_of(admin, name))
}

pub fn id_of(staff: TestClient, name: Str) -> Text {
  everyone = staff.send(Server.people.list())
  copy (everyone.first_where(it => it.email == "{name}@example.com") else panic("not listed")).id
}

fn choose(office: BrowserTab, name: Str, menu_item: Str) {
  office.click("Manage {name}@example.com")
  office.click(menu_item)
}

test "a coordinator invites another, demotes them, and disables them" with scenarios, test_tabs {
  play(() => {
    (office, since) = (signed_in("admin").open_tab("/account"), checkpoint())
    office.click("People")
    office.click("Invite someone")
    office.type("Their name", "ann")
    office.type("Their email", "ann@example.com")
    office.type("Their role", "Coordinator")
    office.click("Send invitation")
    anonymous().send(Server.reset.set_password(mailed_code("ann", since), "a-password"))

    ann = signed_in("ann")
    expect ann.send(Server.people.list()).size == 2
    choose(office, "ann", "Change role or district")
    office.type("Their role", "Officer")
    office.click("Save")
    expect ann.send(Server.people.list()) fails e and e.kind is :forbidden
    choose(office, "ann", "Disable")
    expect ann.send(Server.people.list()) fails e and e.kind is :signed_out
  })
}

test "an officer can't invite anyone, give a role or disable anyone" with scenarios {
  play(() => {
    ((ann, ann_id), (_, bo_id)) = (invited("ann"), invited("bo"))
    inviting = Server.people.invite("cy", "cy@example.com", Assignment {})
    expect ann.send(inviting) fails e and e.kind is :forbidden
    promotion = Edit.of(Assignment {}, Assignment { role: :coordinator })
    expect ann.send(Server.people.assign(ann_id, promotion)) fails e and e.kind is :forbidden
    expect ann.send(Server.people.set_disabled(bo_id, true)) fails e and e.kind is :forbidden
  })
}

test "a coordinator can disable another, even the first, but not themselves" with scenarios {
  play(() => {
    ((ann, ann_id), first) = (invited("ann", :coordinator), signed_in("admin"))
    ann.send(Server.people.set_disabled(id_of(ann, "admin"), true))
    expect first.send(Server.people.list()) fails e and e.kind is :signed_out
    expect ann.send(Server.people.set_disabled(ann_id, true)) fails e and e.kind is :forbidden
  })
}

test "when two coordinators remove each other at once, one is left" (_seed: sim.Seed)
    with scenarios {
  play(() => {
    (first, (ann, ann_id)) = (signed_in("admin"), invited("ann", :coordinator))
    demotion = Edit.of(Assignment { role: :coordinator }, Assignment {})
    against_first = if each(false, true) {
      ann.new_call(Server.people.assign(id_of(ann, "admin"), demotion))
    } else {
      ann.new_call(Server.people.set_disabled(id_of(ann, "admin"), true))
    }

    requests = [against_first, first.new_call(Server.people.set_disabled(ann_id, true))]
    replies = simulate(only: [], () => tasks.map_index(2, i => requests[i].send()))
    expect replies.count(reply => reply.status() == 200) == 1
    expect [ann, first].count(it => it.post_call(Server.people.list()).status() == 200) == 1
  })
}

test "an officer who is moved or disabled sees no more, even in a tab that's open"
    with scenarios, test_tabs {
  play(() => {
    sample = set_up()
    ann_id = id_of(sample.office, "ann")
    tab = sample.ann.open_tab("/districts/{sample.idukki}{each("", "/log")}")
    if each(false, true) {
      sample.office.send(Server.people.set_disabled(ann_id, true))
    } else {
      move = Edit.of(
        Assignment { district_id: sample.idukki },
        Assignment { district_id: sample.kollam },
      )
      _ = sample.office.send(Server.people.assign(ann_id, move))
    }

    sample.set_level(:red, "Dam opens at noon")
    wait(10s)
    expect not tab.screen().contains("Dam opens")
    expect sample.ann.send(Server.boards.one(sample.idukki)) fails _
  })
}

test "an officer is posted to a district, and loses it on becoming a coordinator"
    with scenarios, test_tabs {
  play(() => {
    (office, _) = (signed_in("admin"), invited("ann"))
    office.send(Server.districts.add("Idukki\nKollam"))
    tab = office.open_tab("/people")
    ann = css("tbody tr", showing: "ann@example.com")
    expect tab.has_text(ann, "Not posted")
    choose(tab, "ann", "Change role or district")
    tab.type("Their district", "Kollam")
    tab.click("Save")
    expect tab.has_text(ann, "Kollam")

    choose(tab, "ann", "Change role or district")
    tab.type("Their role", "Coordinator")
    tab.click("Save")
    expect tab.has_text(ann, "Coordinator")
    expect office.send(Server.people.list()).all(person => person.assignment.district_id is none)
  })
}

test "nobody is posted to a district that doesn't exist" with scenarios {
  play(() => {
    inviting = Server.people.invite("cy", "cy@example.com", Assignment { district_id: "nowhere" })
    expect signed_in("admin").send(inviting) fails e
      and e.message == "That district isn't on the board."
  })
}

test "a disabled officer no longer counts as posted" with scenarios {
  play(() => {
    sample = set_up()
    ann_id = id_of(sample.office, "ann")
    sample.office.send(Server.people.set_disabled(ann_id, true))
    expect sample.roster().joined.is_empty() and sample.roster().invited.is_empty()
    posting = Edit.of(Assignment {}, Assignment { district_id: sample.idukki })
    expect sample.office.send(Server.people.assign(ann_id, posting)) fails e
      and e.message.contains("Enable it first")
  })
}

test "withdrawing an invitation ends its posting" with scenarios, test_tabs {
  play(() => {
    sample = set_up()
    sample.office.send(Server.people.invite("cy", "cy@example.com", Assignment {
      district_id: sample.idukki,
    }))

    expect sample.roster().joined == ["ann"] and sample.roster().invited == ["cy"]
    choose(sample.office.open_tab("/people"), "cy", "Withdraw invitation")
    expect sample.roster().joined == ["ann"] and sample.roster().invited.is_empty()
  })
}

test "inviting someone again doesn't post them while disabled, or once they've joined"
    with scenarios {
  play(() => {
    sample = set_up()
    to_idukki = Assignment { district_id: sample.idukki }
    sample.office.send(Server.people.invite("cy", "cy@example.com", to_idukki))
    sample.office.send(Server.people.set_disabled(id_of(sample.office, "cy"), true))
    for name in ["cy", "bo"] {
      inviting = Server.people.invite("Someone", "{name}@example.com", to_idukki)
      expect sample.office.send(inviting) fails e and e.code == "taken"
    }

    expect sample.roster().joined == ["ann"] and sample.roster().invited.is_empty()
  })
}
