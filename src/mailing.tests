// What a notice's mail says, and who gets it. outages.tests has a relay that fails.
import test_tabs { css }
import server/scenarios { checkpoint, wait }
import ./account { signed_in }
import ./history
import ./inbox { mails_to, only_mail }
import ./main { play }
import ./sample { camps, set_up_monsoon }

with scenarios

const required_again = "Required again, so keep these in place:"

test "a rise is mailed to each officer who has joined, and one acknowledges" with test_tabs {
  play(() => {
    (sample, cy) = (set_up_monsoon(), signed_in("cy"))
    since = checkpoint()
    sample.set_level(:red, "Extremely heavy rain")
    [advisory, step_up, keep_running, link] = only_mail("ann", since) else panic("other parts")
    expect advisory == ["Extremely heavy rain"] and step_up.size == 1 + 9
    expect step_up[..2] == ["Step up:", "- Close schools and colleges, due at 16:00 IST on 2 March"]
    expect keep_running == ["Keep running:", "- Send the daily rainfall report"]
    expect only_mail("cy", since) == only_mail("ann", since)
    expect since.outgoing_calls("MAIL").map(it => it.header("subject"))
      == ["Idukki: Red", "Idukki: Red"]
    expect mails_to("ann", since)[0].header("to") == "ann@example.com"

    tab = sample.ann.open_tab(link[1].strip_prefix("https://app.example") else panic("elsewhere"))
    expect tab.is_visible("Not acknowledged")
    acknowledging = sample.acknowledgement(sample.idukki)
    for other in [copy sample.office, copy sample.bo] {
      expect other.send(acknowledging) fails e and e.kind is :forbidden
    }

    cy.send(acknowledging)
    wait(3s)
    expect not tab.is_visible("Acknowledge")
    tab.click("Put in place: {camps}")
    tab.click("Mark as in place")
    expect sample.card(camps).standing is :in_place
    lines = cy.send(Server.history.page(sample.idukki, none)).lines
    expect lines.filter(line => line.event is :acknowledged).map(line => line.author) == ["cy"]
    expect since.outgoing_calls("MAIL").size == 2
  })
}

test "a wind-down that's called off leads the mail and the board" with test_tabs {
  play(() => {
    (sample, all_along) = (set_up_monsoon(), checkpoint())
    sample.set_level(:red)
    sample.ann.send(sample.report(:put_in_place, camps, "Ring 1077"))
    wait(2s)
    lowered = checkpoint()
    sample.set_level(:orange)
    expect only_mail("ann", lowered).has(["Stand down:", "- Close the relief camps"])
    sample.ann.send(sample.acknowledgement(sample.idukki))

    raised = checkpoint()
    sample.set_level(:red)
    parts = only_mail("ann", raised)
    expect parts[0] == [required_again, "- {camps}"]
    expect parts.map(part => part[0])
      == [required_again, "Step up:", "Keep running:", "Open the board:"]
    expect all_along.places_reached("Ring 1077").is_empty()

    tab = sample.ann.open_tab("/")
    expect tab.texts(css("main > header + .waiting li")) == [camps]
    tab.click("Acknowledge")
    expect not tab.screen().contains("Required again")
    expect tab.texts(css(".lane.is-in_place h3")).has(camps)
  })
}
