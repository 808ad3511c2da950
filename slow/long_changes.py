#!/usr/bin/env python3
"""Makes changes that take minutes to work out, so the gate doesn't run it.

Run it in an empty folder, with the built portal's path in PROGRAM and a free port in PORT.
"""
import pathlib
import sys

sys.path.insert(0, str(pathlib.Path(__file__).resolve().parent.parent / "test"))
from harness import Peer, apply_from_many, running, timed, while_tax_writes


def check_a_long_retraction():
    """Each link joins the two sides, so there's no ring of five. That takes minutes to see."""
    rule = "r: ring(5) IF link(?a,?b) link(?b,?c) link(?c,?d) link(?d,?e) link(?e,?a)"
    with running(rule) as portal:
        Peer().apply("ASSERT c 1 ring(5)")
        side = range(29)
        pairs = [(f"{a}{i}", f"{b}{j}") for a, b in ["lr", "rl"] for i in side for j in side]
        apply_from_many("registry", [f"ASSERT {a}{b} 1 link({a},{b})" for a, b in pairs])

        timed("a long retraction", lambda: while_tax_writes("RETRACT c 1"))
        portal.start(rule)
        assert Peer().ask("WHY ring(5)") == ["OK unsupported"]


def check_a_long_restart():
    premises = "lives_in(?home,?area) cold(?area) customer(?home,?firm) approved(?firm)"
    rule = f"r: discount(?home) IF {premises}"
    with running(rule) as portal:
        cold = [f"ASSERT c{i} 1 cold(a{i})" for i in range(350)]
        apply_from_many("energy", cold + ["ASSERT fake 1 discount(fake)"])
        apply_from_many("tax", cold)
        facts = [f"approved(f{i})" for i in range(350)]
        for i in range(130_000):
            facts += [f"lives_in(h{i},a{i % 350})", f"customer(h{i},f{i * 350 // 130_000})"]
        apply_from_many("registry", [f"ASSERT {i} 1 {fact}" for i, fact in enumerate(facts)])
        portal.save_data()

        loss = [
            "LOST discount(fake) 390702",
            "CAUSE 260702 RULES",
            "FACT discount(fake) energy fake 1",
        ]
        for line, collected in [
            ("DISTRUST energy", loss + ["OK done 390702"]),
            ("SOURCE cold tax", ["OK done 390701"]),
        ]:
            portal.restore_data()
            timed(line, lambda: portal.start(f"{rule}\n{line}"))
            assert Peer().ask("WHY cold(a0)") == ["FACT cold(a0) tax c0 1", "OK stands"]
            assert Peer().ask("COLLECT 390701") == collected


check_a_long_retraction()
check_a_long_restart()
