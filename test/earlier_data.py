#!/usr/bin/env python3
"""Starts the built server on data that earlier versions saved."""
import shutil
from pathlib import Path

from console import running_server, send

REFUSAL = "ERR stage it strands observations that it doesn't list, so PROPOSE it again"


def check_proposals():
    """This data is from before stranded observations were listed.

    It has the example's mission, with a playback at 16:05, and three proposals for 11:30:01. The
    first two drop that playback, and the second has been reviewed. The third keeps it.
    """
    assert "missed 2099-03-01T10:35:00Z imager close_up storm-1" in send("pat", "SHOW 1")
    assert send("rita", "REVIEW 1") == [REFUSAL]
    assert send("abe", "APPROVE 2") == [REFUSAL]

    assert send("pat", "PROPOSE storm 2099-03-01T11:30:01Z") == ["canceled 1", "proposal 4", "OK"]
    assert send("rita", "REVIEW 4") == ["ERR protected the loss of calibration needs a waiver"]

    assert send("rita", "REVIEW 3") == ["OK"]
    assert send("pat", "ASSIGN whole pia") == ["OK"]
    assert send("abe", "APPROVE 3") == ["OK"]
    assert send("pat", "EXPORT 3")[-2:] == ["approver abe", "OK"]
    assert send("pat", "SHOW 3")[:2] == ["proposal 3 exported", "plan whole pia"]


def check_quota():
    """The two old plans that pat still has count toward the twenty."""
    submits = [f"SUBMIT p{i}\n2099-03-01T13:00:00Z radio playback\nEND" for i in range(19)]
    assert send("pat", "\n".join(submits)) == ["OK"] * 18 + ["ERR quota you have 20 plans already"]


def check_reports():
    """This data is from before authors were recorded, and has the first rule for what's stranded.

    It has the example's mission with `frees 30`, and upload 1 added a playback at 16:05. Proposal 2
    is a detour that leaves the protected storm-3 on the recorder. Proposal 3 has been reviewed, and
    its last playback is in the calibration. Neither lists that loss, but proposal 4 has all of its.
    """
    for number, signer, verb in [(2, "rita", "REVIEW"), (3, "abe", "APPROVE")]:
        assert not any(line.startswith("stranded") for line in send("pat", f"SHOW {number}"))
        assert send(signer, f"{verb} {number}") == [REFUSAL]

    detour = "PROPOSE storm 2099-03-01T10:10:01Z UNTIL 2099-03-01T12:10:01Z"
    assert send("pat", detour) == ["canceled 2", "proposal 5", "OK"]
    assert send("rita", "REVIEW 5") == ["ERR protected the loss of storm-3 needs a waiver"]
    assert send("pat", "PROPOSE early 2099-03-01T11:30:01Z") == ["canceled 3", "proposal 6", "OK"]
    assert send("rita", "REVIEW 6") == ["ERR protected the loss of calibration needs a waiver"]


def check_author():
    """olga submitted proposal 4's plan, and pia proposed it. It's abe's, so it counts as his."""
    denied = ["ERR denied you can't sign for commands that you submitted"]
    assert send("abe", "ASSIGN whole pat") == ["OK"]
    for signer, request in [("olga", "WAIVE 4 calibration fine"), ("olga", "REVIEW 4"), ("rita", "APPROVE 4")]:
        assert send("abe", request) == denied
        assert send(signer, request) == ["OK"]

    assert send("pat", "PROPOSE whole 2099-03-01T11:30:01Z") == ["canceled 4", "proposal 7", "OK"]
    assert send("abe", "WAIVE 7 calibration fine") == denied


def check_load():
    """No LOAD has followed upload 1, but that's too old to start the check."""
    assert "2099-03-01T16:05:00Z radio playback" in send("pat", "RUNNING")
    assert send("rita", "LOAD\nslots 1\nrecorder 0\nEND")[-1] == "OK"


def run(folder, checks):
    shutil.copytree(Path(__file__).with_name(folder), folder)
    with running_server(folder):
        for check in checks:
            check()


run("earlier_data", [check_proposals, check_quota])
run("data_before_authors", [check_reports, check_author, check_load])
