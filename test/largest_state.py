#!/usr/bin/env python3
"""Runs the built server at the size of the largest state: 75 districts, with 60 duties each."""
import time

from built_server import call, running

DISTRICTS, DUTIES = 75, 60


def timed(export, **arguments):
    start = time.monotonic()
    result = call(export, **arguments)
    print(f"{export}: {time.monotonic() - start:.3f} s")
    return result


def set_every_level(level):
    seen = [summary["alert"] for summary in timed("overview/home")["state"]]
    timed("alerts/set_level", seen=seen, level=level, advisory="മ" * 500)


def play():
    call("districts/add", names="\n".join(f"District {n}" for n in range(DISTRICTS)))
    for n in range(DUTIES):
        wording = dict(title=f"Duty {n}", how="x" * 500, undo_title="Undo", undo_how="x" * 500)
        call("playbook/add", definition=dict(level="red", hours_allowed=6, **wording))

    assert len(timed("rosters/list")) == DISTRICTS
    set_every_level("red")
    assert len(timed("open_tasks/list")) == DISTRICTS * DUTIES
    set_every_level("green")
    assert call("open_tasks/list") == []


with running():
    play()
