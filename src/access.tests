import calls { Edit, Seen }
import server/access_test { Customer }
import server/scenarios { TestClient, anonymous }
import server/two_worlds
import ../share/standing { Action }
import ./account { joined, signed_in }
import ./alerts { Alert }
import ./main { play }
import ./people { Assignment, invited }
import ./sample { define, set_up }
import ./districts
import ./playbook
import ./boards
import ./reports

// This fails if an officer can see or change what's another district's, or use what's only for
// coordinators. It finds each export by itself.
test "each route keeps districts apart" with scenarios {
  set_time_limit(5m)
  access_test.run(play_with_playbook, set_up_district, [
    :untested("/_calls/account/join"),  // It refuses everyone, as account.tests shows.
    :shared("/_calls/reset/*"),
  ])
}

// The test above lets a `:shared` route send anything. This one plays a scene twice, changing only
// a secret, and fails if any route then sends an outsider something different.
test "only a coordinator can tell what an officer's email address is" with scenarios {
  set_time_limit(5m)
  two_worlds.run(play, worlds => {
    (admin, (bo, _)) = (signed_in("admin"), invited("bo"))
    _ = worlds.secretly_either(
      owner: admin,
      outsiders: [copy bo, anonymous()],
      () => admin.post_call(Server.people.invite("Ann", "ann@example.com", Assignment {})),
      () => admin.post_call(Server.people.invite("Ann", "amy@example.com", Assignment {})),
    )
    try_typical_duties(bo)
  })
}

test "another district's officer can't tell what has been reported" with scenarios {
  set_time_limit(5m)
  two_worlds.run(play, worlds => {
    sample = set_up()
    sample.set_level(:orange)
    (placing, holding) = (
      sample.report(:put_in_place, "desk", "Ring Ravi"),
      sample.report(:hold_up, "boats", "No crew"),
    )
    acknowledging = sample.acknowledgement(sample.idukki)
    _ = worlds.secretly_either(
      owner: sample.ann,
      outsiders: [copy sample.bo, anonymous()],
      () => sample.ann.post_call(placing),
      () => sample.ann.post_call(holding),
    )
    expect sample.bo.post_call(acknowledging).status() == 403
    expect anonymous().post_call(acknowledging).status() == 401
  })
}

test "another district's officer, or one with no posting, can't tell a district's level"
    with scenarios {
  set_time_limit(5m)
  two_worlds.run(play, worlds => {
    (sample, (unposted, _)) = (set_up(), invited("cy"))
    seen: List<Alert> = [sample.board().alert]
    _ = worlds.secretly_either(
      owner: sample.office,
      outsiders: [copy sample.bo, copy unposted, anonymous()],
      () => sample.office.post_call(Server.alerts.set_level(Seen.of(seen), :red, "Dam opens")),
      () => sample.office.post_call(Server.alerts.set_level(Seen.of(seen), :yellow, "Showers")),
    )
    acknowledging = sample.acknowledgement(sample.idukki)
    expect anonymous().post_call(acknowledging).status() == 401
    for officer in [copy sample.bo, unposted] {
      try_typical_duties(officer)
      expect officer.post_call(acknowledging).status() == 403
    }
  })
}

test "an officer with no posting can't tell what's in the playbook" with scenarios {
  set_time_limit(5m)
  two_worlds.run(play, worlds => {
    (sample, (unposted, _)) = (set_up(), invited("cy"))
    _ = worlds.secretly_either(
      owner: sample.office,
      outsiders: [copy unposted, anonymous()],
      () => sample.office.post_call(Server.playbook.add(define(:green, "radios", 1))),
      () => sample.office.post_call(Server.playbook.add(define(:red, "sirens", 2))),
    )
    try_typical_duties(unposted)
  })
}

// two_worlds can't make this call by itself, since it only works on an empty playbook.
fn try_typical_duties(officer: TestClient) {
  expect officer.post_call(Server.playbook.add_typical()).status() == 403
  expect anonymous().post_call(Server.playbook.add_typical()).status() == 401
}

// This lists what an officer may use, so that a route that's added later is refused too.
const only_for_coordinators = """
  /_calls/* except /_calls/account/* /_calls/reset/* /_calls/session /_calls/sign_out
  /_calls/playbook/list /_calls/boards/* /_calls/reports/* /_calls/overview/* /_calls/history/*
  /_calls/rosters/list /_calls/notices/acknowledge
  """

// The districts share one playbook, so it's written before either is set up.
fn play_with_playbook(scene: fn()) {
  play(() => {
    office = signed_in("admin")
    for duty in [
      define(:yellow, "desk", 2), define(:orange, "boats", 6), define(:red, "camps", 3),
    ] {
      _ = office.send(Server.playbook.add(duty))
    }

    scene()
  })
}

// This is called for each of two districts, on one server. If the test can't make an export work,
// it prints a line to add here.
fn set_up_district(name: Str) -> Customer {
  office = signed_in("admin")
  office.send(Server.districts.add(name))
  place = office.send(Server.districts.list()).first_where(it => it.name == name) else never
  (officer, _) = invited(name, district_id: place.id)
  (leaver, leaver_id) = invited("left-{name}", district_id: place.id)
  (deputy, deputy_id) = invited("deputy-{name}")
  signed_out = joined("old-{name}")
  expect signed_out.post("/_calls/sign_out", "").status() == 204

  for _ in 0..3 { report(leaver, place.id, :put_in_place, "Ring {name}") }
  report(officer, place.id, :stand_down, "Over in {name}")
  seen: List<Alert> = [office.send(Server.boards.one(place.id)).alert]
  office.send(Server.alerts.set_level(Seen.of(seen), :orange, "Rain in {name}"))
  report(office, place.id, :reopen, "Not in {name}")
  report(officer, place.id, :hold_up, "Stuck in {name}")
  _ = office.send(
    Server.people.assign(deputy_id, Edit.of(Assignment {}, Assignment { role: :coordinator }))
  )

  Customer {
    people: [copy officer],
    staff: [copy office],
    staff_only: [
      "/_calls/people/*",
      "/_calls/districts/*",
      "/_calls/account/rename",
      "/_calls/alerts/*",
      "/_calls/open_tasks/*",
      "/_calls/playbook/* except /_calls/playbook/list",
    ],
    refused: [(signed_out, "/_calls/account/me"), (officer, only_for_coordinators)],
    leavers: [
      (leaver, office.new_call(Server.people.set_disabled(leaver_id, true))),
      (deputy, office.new_call(Server.people.set_disabled(deputy_id, true))),
    ],
  }
}

// Reports on the last duty that offers `action`, since the test edits the playbook as it goes.
fn report(client: TestClient, district_id: Str, action: Action, note: Str) {
  cards = client.send(Server.boards.one(district_id)).cards
  card = cards.last_where(it => it.actions.has(action)) else panic("no duty offers that")
  client.send(Server.reports.make(Seen.of(card.subject), action, none, note))
}
