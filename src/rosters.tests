import calls { Seen }
import test_tabs { css }
import server/scenarios { anonymous, becomes_true, checkpoint }
import ./account { mailed_code, signed_in }
import ./districts
import ./main { play }
import ./people { Assignment }
import ./reset

with scenarios

test "a district has no officer until one has joined" with test_tabs {
  play(() => {
    (office, since) = (signed_in("admin"), checkpoint())
    office.send(Server.districts.add("Kollam"))
    kollam = office.send(Server.districts.list())[0]
    office.send(Server.people.invite("Bo", "bo@example.com", Assignment { district_id: kollam.id }))
    (state, board) = (office.open_tab("/"), office.open_tab("/districts/{kollam.id}"))
    expect state.texts(css("tbody .badge")) == ["No officer"]
    expect board.texts(css("hgroup p")) == ["No officer has joined yet.", "Invited: Bo"]
    expect office.send(Server.districts.remove(Seen.of(kollam))) fails e
      and e.message == "Post its officers elsewhere first."

    anonymous().send(Server.reset.set_password(mailed_code("bo", since), "a-password"))
    expect becomes_true(10s, () => state.count(css("tbody .badge")) == 0)
    expect becomes_true(10s, () => board.texts(css("hgroup p")) == ["Posted here: Bo"])
  })
}
