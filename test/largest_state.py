#!/usr/bin/env python3
"""Runs the built server at the size of the largest state: 75 districts, with 60 duties and two officers each."""
import time

import relay
from built_server import EMAIL, PASSWORD, accept, call, running

DISTRICTS, DUTIES, OFFICERS = 75, 60, 2


def timed(export, **arguments):
    start = time.monotonic()
    result = call(export, **arguments)
    print(f"{export}: {time.monotonic() - start:.3f} s")
    return result


def set_every_level(level):
    seen = [summary["alert"] for summary in timed("overview/home")["state"]]
    timed("alerts/set_level", seen=seen, level=level, advisory="മ" * 500)
    start = time.monotonic()
    mails = relay.take(DISTRICTS * OFFICERS)
    print(f"{len(mails)} mails: {time.monotonic() - start:.3f} s")
    assert len({mail["to"] for mail in mails}) == len(mails) == DISTRICTS * OFFICERS
    for mail in mails:
        district = mail["to"].partition(".")[0]
        assert mail["subject"] == f"District {district}: {level.title()}"
        assert mail.get_content().startswith("മ" * 500)
        assert mail.get_content().count(" IST ") == (DUTIES if level == "red" else 0)


def post_officers():
    for district in call("districts/list"):
        assignment = dict(role="officer", district_id=district["id"])
        for n in range(OFFICERS):
            address = f"{district['name'].split()[1]}.{n}@example.com"
            call("people/invite", name="Officer", email=address, assignment=assignment)
    for invitation in relay.take(DISTRICTS * OFFICERS):
        accept(invitation)


def play():
    call("districts/add", names="\n".join(f"District {n}" for n in range(DISTRICTS)))
    for n in range(DUTIES):
        wording = dict(title=f"Duty {n}", how="x" * 500, undo_title="Undo", undo_how="x" * 500)
        call("playbook/add", definition=dict(level="red", hours_allowed=6, **wording))

    post_officers()
    assert len(timed("rosters/list")) == DISTRICTS
    set_every_level("red")
    assert len(timed("open_tasks/list")) == DISTRICTS * DUTIES
    set_every_level("green")
    assert call("open_tasks/list") == []

    wording = dict(title="Everywhere", how="", undo_title="Undo", undo_how="")
    timed("playbook/add", definition=dict(level="green", hours_allowed=6, **wording))
    assert len(relay.take(DISTRICTS * OFFICERS)) == DISTRICTS * OFFICERS
    call("account/sign_in", email="0.0@example.com", password=PASSWORD)
    latest, _, _ = timed("overview/home")["district"]["hearing"]["waiting"]
    timed("notices/acknowledge", seen=latest)

    # A page from before reports acknowledged names no notice, and its form didn't say that it would.
    call("account/sign_in", email="1.0@example.com", password=PASSWORD)
    board = call("overview/home")["district"]
    report = dict(action="put_in_place", note="മ" * 500)
    timed("reports/make", seen=board["cards"][0]["subject"], **report)
    assert "waiting" in call("overview/home")["district"]["hearing"]
    timed("reports/make", seen=board["cards"][1]["subject"], notice=board["report_acknowledges"], **report)
    assert "acknowledged" in call("overview/home")["district"]["hearing"]

    # Every duty has the same wind-down title, so each of the 60 has to spare the one that's required.
    for card in board["cards"][2:]:
        call("reports/make", seen=card["subject"], **report)
    clearing = [f"Clear “Duty {n}”, but keep what “Everywhere” needs" for n in range(DUTIES)]
    assert [card.get("clearing") for card in call("overview/home")["district"]["cards"][1:]] == clearing
    call("account/sign_in", email=EMAIL, password=PASSWORD)
    assert [task["duty"] for task in timed("open_tasks/list") if task["duty"] != "Everywhere"] == clearing
    seen = [summary["alert"] for summary in timed("overview/home")["state"]]
    timed("alerts/set_level", seen=seen, level="yellow", advisory="")
    mails = [mail.get_content() for mail in relay.take(DISTRICTS * OFFICERS) if mail["to"].startswith("1.")]
    assert [all(title in mail for title in clearing) for mail in mails] == [True] * OFFICERS


with running():
    play()
