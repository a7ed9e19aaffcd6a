#!/usr/bin/env python3
"""Makes a release from a copy of the project, and starts it on data that another build saved.

A release asks more than `stet prove` does. Its server draws the page, so the guards under `must only
panic explicitly` have to follow from short claims alone.
"""
import pathlib
import shutil
import subprocess

from built_server import pair, pledge, priced_request, running_server

PROJECT = pathlib.Path(__file__).resolve().parent.parent


def release(folder):
    """Returns the server's path. It leaves out the tests, since those are what runs this."""
    copy = f"{folder}/project"
    for part in ["proofs", "saved", "share", "site", "src"]:
        shutil.copytree(PROJECT / part, f"{copy}/{part}", ignore=shutil.ignore_patterns("dist", "tmp"))
    shutil.copy(PROJECT / "package.stet", copy)
    subprocess.run(["stet", "release", "--no-tests"], cwd=copy, check=True)
    return f"{copy}/out/main"


def fill_board(server):
    lead, fay, eve = server.lead, server.new_head(20), server.new_head(20)
    rota, kept, duplicate = (priced_request(lead, fay, price) for price in [3, 10, 8])
    pledge(eve, rota, 3)
    pledge(fay, kept, 6)
    pledge(eve, duplicate, 4)
    lead.call("merging/merge", seen=pair(lead, duplicate, kept))


def shown(lead):
    return {export: lead.call(export) for export in ["catalog/all", "schedule/current", "departments/list"]}


def main(server):
    fill_board(server)
    before = shown(server.lead)
    server.stop()

    server.start(release(server.folder))
    after = shown(server.lead)
    assert after == before
    assert [it["stage"] for it in after["catalog/all"]] == ["merged", "open", "queued"]
    assert [it["left"] for it in after["departments/list"]] == [14, 13]


with running_server() as built:
    main(built)
