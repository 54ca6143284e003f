// Scenes run the real main on a simulated network, disk and clock. boards.tests has examples.
import test_tabs { css, open_tab }
import server/scenarios { checkpoint, wait }
import ./account { joined, sign_in_by_form }  // `joined` is for stet eval.
import ./inbox { mailed_code }

// Starts the server and runs a scene. Put any settings that the server needs here, as in "LIMIT=5".
pub fn play(scene: fn()) {
  settings: [Str] = [
    "ADMIN_EMAIL=admin@example.com",
    "ADMIN_PASSWORD=a-password",
    "SMTP={scenarios.mail_relay_address("smtp")}",
    "MAIL_FROM=app@example.com",
    "SITE_URL=https://app.example",
  ]

  scenarios.run(main, settings: settings, scene)
}

test "the example in README.md runs as it's written" with scenarios, test_tabs {
  play(() => {
    (office, since) = (open_tab("/"), checkpoint())
    sign_in_by_form(office, "admin", "a-password")
    office.click("Add districts")
    office.type("Names, one on each line", "Idukki")
    for step in ["Add", "Playbook", "Start from typical duties", "People", "Invite someone"] {
      office.click(step)
    }

    office.type("Their name", "Ann")
    office.type("Their email", "ann@example.com")
    office.type("Their district", "Idukki")
    office.click("Send invitation")

    ann = open_tab("/reset#{mailed_code("ann", since)}", browser: "private")
    ann.type("Password", "another-password")
    for step in ["Set password", "Sign in with it"] { ann.click(step) }
    sign_in_by_form(ann, "ann", "another-password")

    for step in ["Districts", "Change level of Idukki", "Red", "Set to Red"] { office.click(step) }
    wait(3s)
    expect ann.count(css(".is-missing .duty-card")) == 10
    for step in ["Put in place: Open the relief camps", "Mark as in place"] { ann.click(step) }
    expect ann.has_text(css(".heard"), "Acknowledged by Ann")

    for step in ["Change level of Idukki", "Orange", "Set to Orange"] { office.click(step) }
    wait(3s)
    expect ann.texts(css(".is-needless h3")) == ["Close the relief camps"]
    for step in ["Stand down: Open the relief camps", "Mark as stood down"] { ann.click(step) }
    expect ann.is_visible("Nothing to wind down.")
    ann.click("Log")
    expect ann.texts(css(".what")).has("Stood down: Open the relief camps")
  })
}
