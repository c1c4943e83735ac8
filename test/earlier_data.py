#!/usr/bin/env python3
"""Starts the built server on data that was saved before stranded observations were listed.

It has the example's mission, with a playback at 16:05, and three proposals for 11:30:01. The first
two drop that playback, and the second has been reviewed. The third keeps it.
"""
import os
import shutil
import socket
import subprocess
from pathlib import Path

PORT = int(os.environ["PORT"])
REFUSAL = "ERR stage it strands observations that it doesn't list, so PROPOSE it again"


def send(name, request):
    with socket.create_connection(("127.0.0.1", PORT), timeout=60) as connection:
        connection.sendall(f"LOGIN the-secret-token-of-{name}\n{request}\nQUIT\n".encode())
        return connection.makefile().read().splitlines()[1:-1]


def check_proposals():
    assert "missed 2099-03-01T10:35:00Z imager close_up storm-1" in send("pat", "SHOW 1")
    assert send("rita", "REVIEW 1") == [REFUSAL]
    assert send("abe", "APPROVE 2") == [REFUSAL]

    assert send("pat", "PROPOSE storm 2099-03-01T11:30:01Z") == ["canceled 1", "proposal 4", "OK"]
    assert send("rita", "REVIEW 4") == ["ERR protected the loss of calibration needs a waiver"]

    assert send("rita", "REVIEW 3") == ["OK"]
    assert send("pat", "ASSIGN whole pia") == ["OK"]
    assert send("abe", "APPROVE 3") == ["OK"]
    assert send("pat", "EXPORT 3")[-2:] == ["approver abe", "OK"]
    assert send("pat", "SHOW 3")[:2] == ["proposal 3 exported", "plan whole pia"]


def check_quota():
    """The two old plans that pat still has count toward the twenty."""
    submits = [f"SUBMIT p{i}\n2099-03-01T13:00:00Z radio playback\nEND" for i in range(19)]
    assert send("pat", "\n".join(submits)) == ["OK"] * 18 + ["ERR quota you have 20 plans already"]


def main():
    shutil.copytree(Path(__file__).with_name("earlier_data"), "data")
    tokens = ",".join(f"{name}:the-secret-token-of-{name}" for name in ["pat", "pia", "rita", "abe"])
    server = subprocess.Popen(
        [os.environ["PROGRAM"], f"--listen=127.0.0.1:{PORT}", "--operator=rita", "--operator=abe"],
        env={**os.environ, "TOKENS": tokens},
        stdout=subprocess.PIPE,
    )
    try:
        assert server.stdout.readline().startswith(b"listening")
        check_proposals()
        check_quota()
    finally:
        server.kill()


main()
