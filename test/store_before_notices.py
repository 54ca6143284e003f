#!/usr/bin/env python3
"""Opens a store that was saved before there were notices (saved/0004).

It has the typical duties. Idukki is at Red, where Ann has opened the camps, and Kollam is at Green.
"""
import os
import pathlib
import time
import zipfile

import relay
from built_server import call, running

with zipfile.ZipFile(pathlib.Path(__file__).parent / "data/before_notices.zip") as store:
    store.extractall(os.environ.get("DATA", "data"))

with running():
    idukki = call("districts/list")[0]["id"]
    board = call("boards/one", district_id=idukki)
    assert (board["alert"]["level"], board["alert"]["advisory"]) == ("red", "Cloudburst")
    assert [card["placed"]["note"] for card in board["cards"] if card.get("placed")] == ["Ring 1077"]
    lines = call("history/page", district_id=idukki, before=None)["lines"]
    assert [line["author"] for line in lines] == ["Ann", "State coordinator"]

    # Nor does the first change that a coordinator saves give a notice, unless it's news.
    call("districts/add", names="Wayanad")
    time.sleep(2)
    summaries = call("overview/home")["state"]
    assert [(it["missing"], it.get("minutes_waited")) for it in summaries] == [(9, None), (1, None), (1, None)]
    assert call("boards/one", district_id=idukki)["hearing"] == "no_notice"
    assert relay.take(0) == []

    call("alerts/set_level", seen=[board["alert"]], level="orange", advisory="")
    [mail] = relay.take(1)
    assert (mail["to"], mail["subject"]) == ("ann@example.com", "Idukki: Orange")
    assert "Close the relief camps" in mail.get_content()
