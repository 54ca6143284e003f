import calls { Edit, Seen }
import random
import sim
import test_tabs { css }
import server/scenarios { TestClient, anonymous, as_user, becomes_true, checkpoint, move_clock }
import ./account { signed_in }
import ./boards
import ./chance { pick }
import ./districts
import ./inbox { mailed_code }
import ./main { play }
import ./people { Assignment }
import ./reset

with scenarios

test "a district has no officer until one has joined" with test_tabs {
  play(() => {
    (office, since) = (signed_in("admin"), checkpoint())
    office.send(Server.districts.add("Kollam"))
    kollam = office.send(Server.districts.list())[0]
    office.send(Server.people.invite("Bo", "bo@example.com", Assignment { district_id: kollam.id }))
    (state, board) = (office.open_tab("/"), office.open_tab("/districts/{kollam.id}"))
    expect state.texts(css("tbody .badge")) == ["No officer"]
    expect board.texts(css("hgroup p")) == ["No officer has joined yet.", "Invited: Bo"]
    expect office.send(Server.districts.remove(Seen.of(kollam))) fails e
      and e.message == "Post its officers elsewhere first."

    anonymous().send(Server.reset.set_password(mailed_code("bo", since), "a-password"))
    expect becomes_true(10s, () => state.count(css("tbody .badge")) == 0)
    expect becomes_true(10s, () => board.texts(css("hgroup p")) == ["Posted here: Bo"])
  })
}

type Happening = invite | accept | withdraw | move | promote | disable | enable | week_passes

fn can_open(name: Str, district_id: Str) -> Bool {
  reply = anonymous().post_call(Server.account.sign_in("{name}@example.com", "a-password"))
  reply.status() == 200
    and as_user(name).with_login(reply).post_call(Server.boards.one(district_id)).status() == 200
}

test "a district is marked just when no officer can sign in to its board" (seed: sim.Seed)
    with test_tabs {
  set_time_limit(10m)
  play(() => {
    signed_in("admin").send(Server.districts.add("Idukki\nKollam"))
    var rng = random.new(seed), codes = Map<Text, Text>()
    for _ in 0..10 {
      office = signed_in("admin")
      places = office.send(Server.districts.list())
      name: Text = pick(edit rng, ["ann", "bo"])
      posting = Assignment { district_id: pick(edit rng, places).id }
      person = office.send(Server.people.list()).first_where(it => it.name == name)
      (id, was) = (person?.id else "", person?.assignment else posting)

      // Any of these may be refused.
      match if person is none { Happening.invite } else { pick(edit rng, Happening.all) } {
        :invite => {
          since = checkpoint()
          reply = office.post_call(Server.people.invite(name, "{name}@example.com", posting))
          if reply.status() == 200 { codes[name] = mailed_code(name, since) }
        }
        :accept => _ = anonymous().post_call(Server.reset.set_password(codes[name], "a-password"))
        :withdraw => _ = office.post_call(Server.people.withdraw(id))
        :move => _ = office.post_call(Server.people.assign(id, Edit.of(was, posting)))
        :promote => _ = office.post_call(Server.people.assign(id, Edit.of(was, Assignment {
          ..posting,
          role: :coordinator,
        })))
        :disable => _ = office.post_call(Server.people.set_disabled(id, true))
        :enable => _ = office.post_call(Server.people.set_disabled(id, false))
        :week_passes => move_clock(8 * 24h)
      }

      check_marks(signed_in("admin"))
    }
  })
}

fn check_marks(office: TestClient) {
  officers = office.send(Server.people.list()).filter(it => it.assignment.role is :officer)
  tab = office.open_tab("/")
  for place in office.send(Server.districts.list()) {
    is_marked = tab.has_text(css("tbody tr", showing: place.name), "No officer")
    expect is_marked == not officers.any(officer => can_open(officer.name, place.id))
  }

  tab.close()
}
