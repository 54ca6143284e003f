#!/usr/bin/env python3
"""Opens a store that was saved before there were checks or signatures (saved/0003).

It has the typical duties and the log below, in Idukki. Bo has been invited to Kollam.
"""
import os
import pathlib
import zipfile

from built_server import call, running

DESK, CAMPS = "Staff a night desk", "Open the relief camps"
OFFICE = "State coordinator"
LOG = [
    (OFFICE, {"level_set": ["green", "red"]}, "Cloudburst"),
    ("Ann", {"reported": ["put_in_place", DESK]}, "Ring Ravi"),
    ("Ann", {"reported": ["put_in_place", CAMPS]}, ""),
    (OFFICE, {"reported": ["reopen", CAMPS]}, "Gates were locked"),
    (OFFICE, {"level_set": ["red", "green"]}, ""),
    ("Ann", {"reported": ["hold_up", DESK]}, "Helpline still ringing"),
]

with zipfile.ZipFile(pathlib.Path(__file__).parent / "data/before_checks.zip") as store:
    store.extractall(os.environ.get("DATA", "data"))

with running():
    idukki = call("districts/list")[0]["id"]
    lines = call("history/page", district_id=idukki, before=None)["lines"]
    assert [(line["author"], line["event"], line["note"]) for line in reversed(lines)] == LOG

    board = call("boards/one", district_id=idukki)
    cards = {card["subject"]["definition"]["title"]: card for card in board["cards"]}
    assert len(cards) == 10
    assert cards[CAMPS]["standing"] == "not_required" and not cards[CAMPS].get("reopened")
    assert (cards[DESK]["placed"]["author"], cards[DESK]["placed"]["note"]) == ("Ann", "Ring Ravi")
    assert cards[DESK]["opened_at"] == lines[1]["at"]
    assert [summary["to_check"] for summary in call("overview/home")["state"]] == [0, 0]

    tasks = [(task["district"], task["duty"], task["holdup"]) for task in call("open_tasks/list")]
    assert tasks == [
        ("Idukki", "Send the daily rainfall report", ""),
        ("Kollam", "Send the daily rainfall report", ""),
        ("Idukki", DESK, "Helpline still ringing"),
    ]

    rosters = [(roster["joined"], roster["invited"]) for roster in call("rosters/list")]
    assert rosters == [(["Ann"], []), ([], ["Bo"])]
    for title, is_locked in [(DESK, True), (CAMPS, False)]:
        assert call("playbook/has_locked_titles", id=cards[title]["subject"]["duty_id"]) == is_locked
