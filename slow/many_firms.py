#!/usr/bin/env python3
"""Derives 100,000 discounts with 2,000 lines each. It takes minutes, so the gate doesn't run it.

Run it in an empty folder, with the built portal's path in PROGRAM and a free port in PORT.
"""
import pathlib
import sys

sys.path.insert(0, str(pathlib.Path(__file__).resolve().parent.parent / "test"))
from firms import PREMISES, fill_the_north, firms_rule, home_names
from harness import Peer, running, timed, while_tax_writes

WHY_COLD = [
    "ASSERTED cold(north) registry e 1 BECAUSE frost(north)",
    "FACT frost(north) registry d 1",
    "OK stands",
]


def check_deriving(premises):
    rule = firms_rule(premises)
    with running(rule) as portal:
        fill_the_north(homes=100_000, firms=2_000)

        peer = Peer()
        timed("derive them", lambda: peer.apply("ASSERT c 1 cold(north)"), limit=30)
        events = peer.collect(102_000)
        gained = ["cold(north)"] + [f"discount({home})" for home in home_names(100_000)]
        assert [event[:2] for event in events] == [
            [f"GAINED {statement} {102_001 + i}", "CAUSE 102001 ASSERT registry c 1"]
            for i, statement in enumerate(gained)
        ]

        peer.apply("ASSERT d 1 frost(north)")
        peer.apply("ASSERT e 1 cold(north) BECAUSE frost(north)")
        timed("derive them again", lambda: while_tax_writes("RETRACT c 1"), limit=30)
        assert peer.collect(202_002, "cold discount") == []
        assert peer.ask("WHY cold(north)") == WHY_COLD
        portal.start(rule)
        assert Peer().ask("WHY cold(north)") == WHY_COLD

        for without in ["", f"{rule}DISTRUST registry"]:
            portal.start(without)
            assert Peer().ask("WHY discount(h99999)") == ["OK unsupported"]
            timed("derive them at a restart", lambda: portal.start(rule), limit=30)
            assert Peer().ask("WHY discount(h99999)")[-1] == "OK stands"


check_deriving(PREMISES)
check_deriving(PREMISES[::-1])
