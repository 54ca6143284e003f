// Scenes get their users from `joined` and `signed_in`, and from `invited` in people.tests.
//
// `Server.FILE.NAME(…)` makes the call that the page would. A client's `send` sends it and returns
// the result, or fails as it would on the page. `post_call` returns the whole reply.
import test_tabs { BrowserTab, open_tab }
import server/scenarios { TestClient, anonymous, as_user }
import ./main { play }
import ./people { invited }

// An officer who has accepted an invitation, and has no posting.
pub fn joined(name: Str) -> TestClient { invited(name).0 }

// The settings in `play` add an admin, who is `signed_in("admin")`.
pub fn signed_in(name: Str) -> TestClient {
  signing_in = Server.account.sign_in("{name}@example.com", "a-password")
  as_user(name).with_login(anonymous().post_call(signing_in))
}

pub fn sign_in_by_form(tab: BrowserTab, name: Str, password: Str) {
  tab.type("Email", "{name}@example.com")
  tab.type("Password", password)
  tab.click("Sign in")
}

test "signing in takes the right password, which its owner can change" with scenarios, test_tabs {
  play(() => {
    (_, tab) = (joined("ann"), open_tab("/"))
    sign_in_by_form(tab, "ann", "a-wrong-one")
    expect tab.is_visible("Those details don't match an account.")
    sign_in_by_form(tab, "ann", "a-password")
    tab.visit("/account")
    tab.type("Current password", "a-password")
    tab.type("New password", "another-password")
    tab.click("Change password")
    expect tab.is_visible("Your password has been changed.")
  })
}

test "nobody joins without an invitation" with scenarios {
  play(() => {
    // This is written out, so that it can't follow a change to the export's parameters.
    fields = `"name": "bo", "email": "bo@example.com", "password": "a-password"`
    for code in ["", `, "code": "k7qm-2x9d-ht4b"`] {
      reply = anonymous().post("/_calls/account/join", "\{{fields}{code}}")
      expect reply.status() == 403 and reply.contains("You need an invitation to join.")
    }

    expect anonymous().send(Server.account.sign_in("bo@example.com", "a-password")) fails _
  })
}

test "a coordinator can change their name, and an officer can't" with scenarios, test_tabs {
  play(() => {
    office = signed_in("admin")
    tab = office.open_tab("/account")
    tab.type("Your name", "Lakshmi")
    tab.click("Change name")
    expect office.send(Server.account.me()).name == "Lakshmi"
    expect joined("ann").send(Server.account.rename(Edit.of("ann", "Lakshmi"))) fails e
      and e.kind is :forbidden
  })
}
