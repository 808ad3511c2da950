#!/usr/bin/env python3
"""Retracts 300 firms from under 50,000 discounts. It takes minutes, so the gate doesn't run it.

Run it in an empty folder, with the built portal's path in PROGRAM and a free port in PORT.
"""
import pathlib
import random
import sys

sys.path.insert(0, str(pathlib.Path(__file__).resolve().parent.parent / "test"))
from firms import fill_the_north, firm_names, firms_rule, home_names
from harness import Peer, running, timed

FIRMS = firm_names(300)


def firms_in(lines):
    return {word for line in lines for word in line.split() if word.startswith("supplies(")}


def check_retracting(name, order):
    with running(firms_rule()):
        fill_the_north(homes=50_000, firms=len(FIRMS))
        peer = Peer()
        peer.apply("ASSERT c 1 cold(north)")

        *spares, last = order
        timed(name, lambda: [peer.apply(f"RETRACT {firm} 1") for firm in spares], limit=60)
        assert peer.ask("COLLECT 100301 discount") == ["OK done 100600"]
        assert firms_in(peer.ask("WHY discount(h00007)")) == {f"supplies({last},north)"}

        timed("the last firm", lambda: peer.apply(f"RETRACT {last} 1"))
        events = peer.collect(100_600)
        lost = [f"discount({home})" for home in home_names(50_000)] + [f"supplies({last},north)"]
        assert [event[0] for event in events] == [
            f"LOST {statement} {100_601 + i}" for i, statement in enumerate(lost)
        ]
        assert all(firms_in(event) == {f"supplies({last},north)"} for event in events)


check_retracting("rising", FIRMS)
check_retracting("falling", FIRMS[::-1])
check_retracting("shuffled", random.Random(1).sample(FIRMS, len(FIRMS)))
