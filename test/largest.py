#!/usr/bin/env python3
"""Runs the largest documents through every command of the built server, with a kill on the way.

Each part sets its own contacts, mission and plan, so it doesn't need any other to run first.
"""
import time
from concurrent.futures import ThreadPoolExecutor

from console import running_server, send

MAX_LINES = 10_000


def ask(name, request, document=None, ending="OK"):
    """Prints how long a reply took, and returns its lines before the last, which has to be `ending`."""
    lines = [request]
    if document is not None:
        assert len(document) == MAX_LINES
        lines += document + ["END"]

    began = time.monotonic()
    reply = send(name, "\n".join(lines))
    print(f"{time.monotonic() - began:5.2f} s  {request[:20]}")
    assert reply[-1:] == [ending], (request, reply[-1:])
    return reply[:-1]


def propose(times):
    """Returns the number of a new proposal of pat's plan."""
    [line] = ask("pat", f"PROPOSE storm {times}")
    assert line.startswith("proposal "), line
    return int(line.removeprefix("proposal "))


def stamp(seconds):
    return time.strftime("%Y-%m-%dT%H:%M:%SZ", time.gmtime(seconds))


def long(name):
    return name.ljust(40, "_")


def model():
    """Has 32 instruments and 500 commands. The arm has to be bridged through 467 states."""
    lines = ["slots 10000", "recorder 1000000", f"instrument {long('arm')} {long('s0')}"]
    for i in range(31):
        lines.append(f"instrument {long(f'i{i}')} {long('on')}")
        lines.append(f"command {long(f'i{i}')} {long('scan')} {long('on')} {long('on')} lasts 5 records 1")
    for i in range(467):
        lines.append(f"command {long('arm')} {long(f'c{i}')} {long(f's{i}')} {long(f's{i + 1}')} bridge")
    lines.append(f"command {long('arm')} jump {long('s0')} {long('s467')}")
    lines.append(f"command {long('arm')} hold {long('s467')} {long('s467')}")
    return lines


def scans(first_time, count, prefix, gap=20):
    return [
        f"{stamp(first_time + gap * i)} {long(f'i{i % 31}')} {long('scan')} {long(f'{prefix}{i}')}"
        for i in range(count)
    ]


def contacts(first_start):
    return [f"{stamp(first_start + 600 * i)} {stamp(first_start + 600 * i + 60)}" for i in range(MAX_LINES)]


def set_distant_contact():
    """Makes the next contact one that's days away, and returns a time just after it."""
    first = int(time.time()) + 1_000_000
    ask("rita", "CONTACTS", contacts(first - 7_000_000)[:-1] + [f"{stamp(first - 9)} {stamp(first - 8)}"])
    return first


def strand_and_unprotect():
    """Takes as many protections as one LOAD can give, and strands every scan."""
    first = set_distant_contact()
    header = ["slots 10000", f"recorder {MAX_LINES * 10**11}"]
    for i in range(31):
        header.append(f"instrument {long(f'i{i}')} on")
        header.append(f"command {long(f'i{i}')} {long('scan')} on on lasts 5 records {10**11}")
    header += ["instrument radio on", f"command radio playback on on frees {10**15}"]
    count = MAX_LINES - len(header) - 1
    running = [line[: line.rindex(" ")] + " " + long("r") for line in scans(first, count, "")]

    ask("rita", "LOAD", header + running + [f"protect {long('r')}"])
    playback = f"{stamp(first + 1_000_000)} radio playback"
    assert len(ask("abe", "LOAD", header + running + [playback])) == count

    ask("pat", "SUBMIT storm", running + ["# nothing"] * (MAX_LINES - count))
    switches = [line for line in ask("pat", "MOMENTS storm") if line.startswith("switch")]
    assert len(switches) == count and all(line.endswith(f"lost {count} protected 0") for line in switches)

    number = propose(stamp(first + 1))
    assert ask("rita", f"SHOW {number}")[-2 * count :] == (
        [f"stranded {line}" for line in running] + [f"unprotected {line} by abe" for line in running]
    )


def detours():
    """Borrows 32 instruments one by one. The arm takes 466 bridges on the way out, and 466 back."""
    header = ["slots 10000", "recorder 1000000"]
    for i in range(31):
        header.append(f"instrument {long(f'i{i}')} {long('on')}")
        header.append(f"command {long(f'i{i}')} {long('scan')} {long('on')} {long('on')} lasts 5 records 1")
    header.append(f"instrument {long('arm')} {long('s0')}")
    for i in range(467):
        header.append(f"command {long('arm')} {long(f'c{i}')} {long(f's{i}')} {long(f's{(i + 1) % 467}')} bridge")
    header.append(f"command {long('arm')} jump {long('s0')} {long('s466')}")
    header.append(f"command {long('arm')} skip {long('s466')} {long('s1')}")

    first = set_distant_contact()
    ask("rita", "LOAD", header + scans(first + 1000, MAX_LINES - len(header), "r"))
    jump = f"{stamp(0)} {long('arm')} jump"
    end = first + 1_000_000

    # The arm's command is in every span. Many lists need too many slots, which is found out last.
    cases = [(first + 900, 40, f"FROM {stamp(first)}"), (end - 1, 10, f"UNTIL {stamp(end)}")]
    for skip_at, gap, listing in cases:
        plan = scans(first + 1005, MAX_LINES - 2, "s", gap)
        ask("pat", "SUBMIT storm", sorted([jump, f"{stamp(skip_at)} {long('arm')} skip"] + plan))
        began = time.monotonic()
        reply = ask("pat", f"MOMENTS storm {listing}")
        assert time.monotonic() - began < 10

        label, at, _, bridging, _, slots, _, lost, _, _ = [line for line in reply if "bridging" in line][0].split()
        times = f"{stamp(first)} UNTIL {at}" if label == "return" else f"{at} UNTIL {stamp(end)}"
        number = propose(times)
        kinds = [line.split()[0] for line in ask("rita", f"SHOW {number}")]
        assert kinds.count("bridge") == int(bridging) == 932
        assert sum(kind in ["running", "bridge", "replacement"] for kind in kinds) == int(slots)
        assert sum(kind in ["dropped", "missed", "stranded"] for kind in kinds) == int(lost)

    # Without the arm, every span fits, and each has its losses counted.
    ask("pat", "SUBMIT storm", scans(first + 1010, 9000, "s") + ["# nothing"] * (MAX_LINES - 9000))
    assert ask("pat", f"MOMENTS storm UNTIL {stamp(end)}")[-1] == "possible 18000"
    assert ask("pat", f"MOMENTS storm FROM {stamp(first)}")[-1] == f"possible {MAX_LINES - len(header) + 8999}"


def unfinished():
    """Has 30 instruments in the middle of a protected scan at the last playback."""
    header = ["slots 10000", "recorder 1000000", "instrument radio on", "command radio playback on on frees 1000000"]
    for i in range(31):
        header.append(f"instrument {long(f'i{i}')} on")
        header.append(f"command {long(f'i{i}')} {long('scan')} on on lasts 600 records 1")

    first = set_distant_contact()
    count = MAX_LINES - len(header) - 2
    running = [line[: line.rindex(" ")] + " r" for line in scans(first, count, "")]
    last = first + 20 * (count - 1)
    ask("rita", "LOAD", header + running + [f"{stamp(last + 600)} radio playback", "protect r"])
    ask("pat", "SUBMIT storm", running + [f"{stamp(last + 1)} radio playback"] + ["# nothing"] * (len(header) + 1))

    for listing in ["", f" UNTIL {stamp(last + 601)}"]:
        switches = [line for line in ask("pat", f"MOMENTS storm{listing}") if line.startswith("switch")]
        assert len(switches) >= count and all(line.endswith("lost 30 protected 30") for line in switches)


def release():
    """Lists the switches of a plan that fills every slot, and takes one to its upload."""
    now = int(time.time())
    first = now + 3600
    running = scans(first, MAX_LINES - len(model()) - 1, "r")
    running.append(f"protect {long('r9000')}")
    replacement = [f"{stamp(now)} {long('arm')} jump"] + scans(first + 10, MAX_LINES - 1, "s")
    uploaded = scans(first + 10, MAX_LINES, "s")

    with running_server():
        ask("rita", "CONTACTS", contacts(now + 500))
        ask("rita", "LOAD", model() + running)
        ask("pat", "SUBMIT storm", replacement)
        assert ask("pat", "RUNNING") == running
        assert ask("pat", "PLAN storm") == replacement

        with ThreadPoolExecutor() as pool:
            survey = pool.submit(ask, "pat", "MOMENTS storm")
            statuses = list(pool.map(lambda _: ask("abe", "STATUS"), range(8)))
            assert all(status[-1] == "plan storm pat" for status in statuses)

        # The 467 bridges fit only once the running timetable has run out.
        switches = [line.split() for line in survey.result() if line.startswith("switch")]
        assert switches[0][2:6] == ["bridging", "467", "slots", "10000"], switches[0]

        # Without the arm, there's a switch that fills every slot before each of the plan's scans.
        ask("pat", "SUBMIT storm", uploaded)
        assert ask("pat", "MOMENTS storm")[-1] == f"possible {MAX_LINES}"

        # This contact is close, so that the script can go on to the upload.
        upload = int(time.time()) + 10
        ask("rita", "CONTACTS", contacts(upload))
        number = propose(stamp(first))
        ask("rita", f"WAIVE {number} {long('r9000')} the storm comes first")
        ask("rita", f"REVIEW {number}")
        ask("abe", f"APPROVE {number}")
        ask("pat", "ASSIGN storm pia")

    # The server has been killed, and starts again on the same data.
    with running_server():
        exported = ask("abe", f"EXPORT {number}")
        assert sum(line.startswith("command ") for line in exported) == MAX_LINES
        assert sum(line.startswith("dropped ") for line in exported) == len(running) - 1

        time.sleep(max(upload + 1 - time.time(), 0))
        ask("abe", f"UPLOADED {number}")
        assert ask("pat", f"SHOW {number}")[:2] == [f"proposal {number} uploaded", "plan storm pia"]
        assert ask("pat", "RUNNING") == uploaded

        # With its model, the uploaded list is too long for one document.
        room = MAX_LINES - len(model())
        refusal = f"ERR conflict this leaves out {uploaded[room]}, which is on board, so keep it or send LOAD ANYWAY"
        ask("rita", "LOAD", model() + uploaded[:room], ending=refusal)
        ask("rita", "LOAD ANYWAY", model() + uploaded[:room])


release()

with running_server() as server:
    for part in [strand_and_unprotect, detours, unfinished]:
        part()

    server.terminate()
    assert server.wait(timeout=20) == 0
