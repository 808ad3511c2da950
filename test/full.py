#!/usr/bin/env python3
"""Fills a portal's memory, and then retracts the facts that everything rests on."""
import itertools

from firms import fill_the_north, firms_rule
from harness import Peer, apply_from_many, apply_until_full, running, timed


def small_portal(rules=""):
    return running(rules, STET_MEMORY="400M")


def check_dependents(name, arguments, premise_count):
    """As many statements as fit all rest on one, which loses its two sources in turn."""
    with small_portal():
        hubs = [f"hub{i}({arguments})" for i in range(premise_count)]
        peer = Peer()
        peer.apply("ASSERT first 1 root(1)")
        last = "z" * 64
        peer.apply(f"ASSERT {last} 1 other(1)")
        peer.apply("ASSERT second 1 root(1) BECAUSE other(1)")
        for i, hub in enumerate(hubs):
            peer.apply(f"ASSERT hub{i} 1 {hub} BECAUSE root(1)")

        because = " ".join(hubs)
        count = apply_until_full(
            lambda i: f"ASSERT {i:s>64} 1 s{i}({arguments}) BECAUSE {because}"
        )
        fill_memory()

        peer = Peer()
        timed(f"{count} {name} statements, moved", lambda: peer.apply("RETRACT first 1"))
        assert peer.ask(f"WHY s0({arguments})")[-1] == "OK stands"
        timed(f"{count} {name} statements, withdrawn", lambda: peer.apply(f"RETRACT {last} 1"))
        assert peer.ask(f"WHY s0({arguments})") == ["OK unsupported"]


def check_spare_lines(name, arguments, count):
    """Each statement stands by a light line, and has heavy ones that a retraction has to try."""
    with small_portal():
        hubs = [f"hub{i}({arguments})" for i in range(16)]
        peer = Peer()
        peer.apply("ASSERT first 1 root(1)")
        peer.apply("ASSERT second 1 other(1)")
        for i, hub in enumerate(hubs):
            peer.apply(f"ASSERT hub{i} 1 {hub} BECAUSE other(1)")

        light = [f"ASSERT light{i} 1 s{i}(1) BECAUSE root(1)" for i in range(count)]
        apply_from_many("registry", light)
        because = " ".join(hubs)
        spares = apply_until_full(lambda i: f"ASSERT heavy{i} 1 s{i % count}(1) BECAUSE {because}")

        peer = Peer()
        timed(f"{spares} {name} spare lines, taken", lambda: peer.apply("RETRACT first 1"))
        assert peer.ask("WHY s0(1)")[-1] == "OK stands"
        timed(f"{spares} {name} spare lines, withdrawn", lambda: peer.apply("RETRACT second 1"))
        assert peer.ask("WHY s0(1)") == ["OK unsupported"]


def check_many_lines():
    """A rule gives each of 5,000 conclusions 300 lines, which all need one statement."""
    with small_portal(firms_rule()):
        fill_the_north(homes=5_000, firms=300)
        peer = Peer()
        peer.apply("ASSERT weather 1 cold(north)")
        peer.apply("ASSERT word 1 cold(north) BECAUSE discount(h00000)")

        support = peer.ask("SUPPORT cold(north)")
        assert [line.split()[0] for line in support] == ["INDEPENDENT", "ECHO", "OK"]
        timed("many lines, withdrawn", lambda: peer.apply("RETRACT weather 1"))
        assert peer.ask("WHY discount(h00000)") == ["OK unsupported"]


def check_spare_rule():
    """Conclusions stand by a light rule, and a retraction moves them all to a heavy one."""
    variables = ",".join(f"?v{i}" for i in range(8))
    heavy = " ".join(f"hub{i}({variables})" for i in range(15))
    with small_portal(f"light: c(?x) IF a(?x) root(1)\nheavy: c(?x) IF a(?x) {heavy}"):
        peer = Peer()
        peer.apply("ASSERT first 1 root(1)")
        for i in range(15):
            peer.apply(f"ASSERT hub{i} 1 hub{i}({','.join(['a' * 64] * 8)}) BECAUSE other(1)")
        count = apply_until_full(lambda i: f"ASSERT a{i} 1 a({i})")

        # Make room for the hubs, which come last so that nothing stands by them yet.
        for i in itertools.count():
            if peer.ask("ASSERT second 1 other(1)") == ["OK applied"]:
                break
            peer.apply(f"RETRACT a{i} 1")

        timed(f"{count} conclusions, moved to a heavy rule", lambda: peer.apply("RETRACT first 1"))
        assert peer.ask("WHY root(1)") == ["OK unsupported"]
        timed(f"{count} conclusions, withdrawn", lambda: peer.apply("RETRACT second 1"))
        gained, lost = peer.count_events("c")
        assert gained == lost == count


def fill_memory():
    filler = ",".join(["f" * 64] * 8)
    apply_until_full(lambda i: f"ASSERT w{i} 1 w{i}({filler}) BECAUSE missing({filler})")


def check_early_retraction():
    """A retraction overtakes its assertion, while another agency has filled the memory."""
    with small_portal():
        fill_memory()
        retracted = Peer("tax").ask("RETRACT t1 2")
        apply_from_many("registry", [f"RETRACT w{i} 1" for i in range(2_000)])
        delayed = Peer("tax").ask("ASSERT t1 1 low_income(h17)")
        assert retracted + delayed == ["OK applied", "OK stale"], (retracted, delayed)


def check_forgetting():
    """An agency forgets its retracted ids while the memory is full."""
    with small_portal():
        ids = [f"{i:r>64}" for i in range(20_000)]
        apply_from_many("registry", [f"RETRACT {id} 1" for id in ids])
        fill_memory()

        forgets = [f"FORGET {id}" for id in ids]
        timed("forget when full", lambda: apply_from_many("registry", forgets, "OK forgotten"))
        apply_from_many("registry", [f"ASSERT {id} 1 a(1)" for id in ids], "OK stale")


def check_distrust(arguments):
    """An agency has filled the memory, and all that stands is its own."""
    with small_portal() as portal:
        count = apply_until_full(lambda i: f"ASSERT s{i} 1 s({i}{arguments})")
        fill_memory()

        timed(f"{count} statements, distrusted", lambda: portal.start("DISTRUST registry"))
        assert Peer("tax").count_events("s") == (count, count)


check_distrust("")
check_distrust(f",{'a' * 64}" * 7)
check_early_retraction()
check_forgetting()
check_spare_rule()
check_many_lines()
check_dependents("short", "1", 1)
check_dependents("many-valued", ",".join("12345678"), 1)
check_dependents("many-sided", ",".join("12345678"), 16)
check_dependents("long", ",".join(["a" * 64] * 8), 1)
check_dependents("long and many-sided", ",".join(["a" * 64] * 8), 16)
check_spare_lines("short", "1", 20_000)
check_spare_lines("long", ",".join(["a" * 64] * 8), 20_000)
check_spare_lines("one statement's", ",".join(["a" * 64] * 8), 1)
