#!/usr/bin/env python3
"""Runs the built program over real sockets: on the sample closure, and on a very large one."""
import os
import random
import time

from servers import Servers, period, sample, session, visit


def rebook(servers):
    run = servers.run([os.environ["PROGRAM"], "C1"], capture_output=True)
    assert (run.returncode, run.stderr) == (1, ""), run
    return run.stdout


def test_sample():
    servers = sample()
    report = rebook(servers)
    assert report.startswith("Call list: 1 family\n\nCy Marsh, +447700900003, booking V3"), report
    assert [each["session"]["id"] for each in servers.visits.values()] == ["S2", "S1", "S0"]
    assert {id: each["to"] for id, each in servers.messages.items()} == {
        "V1-1": "+447700900001",
        "V2-1": "+447700900002",
    }

    writes = servers.writes
    assert rebook(servers) == report and servers.writes == writes


def could_attend(family, sitting):
    start, end = sitting["time"]["start"], sitting["time"]["end"]
    return (
        any(free["start"] <= start and end <= free["end"] for free in family["availability"])
        and set(family["access_needs"]) <= set(sitting["access"])
        and (sitting["allows_children"] or len(family["visitors"]) == 1)
    )


def test_large(size):
    """There are too few tables, which is when planning takes longest."""
    rng = random.Random(1)
    sessions = [
        session(
            f"S{day}.{hour}", period(day, hour, hour + 2), free_tables=size // 150, free_seats=size // 50,
            allows_children=hour < 17, access=rng.choice([[], ["step_free"]]),
        )
        for day in range(4, 44)
        for hour in (9, 14, 18)
    ]
    families = [
        visit(
            number, f"Family {number}", children=rng.randrange(4),
            journey_minutes=rng.randrange(400), times_canceled=rng.randrange(3),
            access_needs=rng.choice([[], [], [], ["step_free"]]),
            availability=[period(day, 0, 24) for day in rng.sample(range(4, 44), rng.choice([1, 3, 40]))],
        )
        for number in range(size)
    ]
    servers = Servers(families, sessions)
    began = time.monotonic()
    report = rebook(servers)
    print(f"{size} visits and {len(sessions)} sessions took {time.monotonic() - began:.1f} s")

    moved = [family for family in families if family["moves"]]
    assert report.startswith(f"Call list: {size - len(moved)} families\n")
    assert set(servers.messages) == {family["id"] + "-1" for family in moved}
    assert servers.writes == 2 * len(moved)  # No move was refused, so none overfilled a session.
    assert all(could_attend(family, family["session"]) for family in moved)

    # Nobody who was left out would fit, even if every family with lower priority gave up its place.
    rank = lambda family: (family["times_canceled"], family["journey_minutes"])
    for sitting in sessions:
        there = [family for family in moved if family["session"] is sitting]
        for family in families:
            if not family["moves"] and could_attend(family, sitting):
                lower = [other for other in there if rank(other) < rank(family)]
                tables = sitting["free_tables"] + len(lower)
                seats = sitting["free_seats"] + sum(len(other["visitors"]) for other in lower)
                assert tables == 0 or seats < len(family["visitors"]), (family["id"], sitting["id"])


test_sample()
test_large(int(os.environ.get("SIZE", 600)))
