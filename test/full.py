#!/usr/bin/env python3
"""Fills a portal's memory, and then retracts the facts that everything rests on.

The test runner sets PROGRAM and PORT.
"""
import itertools
import os
import shutil
from concurrent.futures import ThreadPoolExecutor

from load import Peer, apply_from_many, start, stop, timed

os.environ["STET_MEMORY"] = "400M"


def send_until_refused(request_for, peers=32):
    """Returns the number of requests that were applied, and the refusals."""

    def work(first):
        peer = Peer()
        for count in itertools.count():
            [reply] = peer.ask(request_for(count * peers + first))
            if reply != "OK applied":
                return count, reply

    with ThreadPoolExecutor(peers) as pool:
        results = list(pool.map(work, range(peers)))
    return sum(count for count, _ in results), {reply for _, reply in results}


def check(name, arguments, premise_count):
    shutil.rmtree("data", ignore_errors=True)
    start("")
    try:
        # Everything rests on these, and they have two sources in turn.
        hubs = [f"hub{i}({arguments})" for i in range(premise_count)]
        peer = Peer()
        peer.apply("ASSERT first 1 root(1)")
        last = "z" * 64
        peer.apply(f"ASSERT {last} 1 other(1)")
        peer.apply("ASSERT second 1 root(1) BECAUSE other(1)")
        for i, hub in enumerate(hubs):
            peer.apply(f"ASSERT hub{i} 1 {hub} BECAUSE root(1)")

        because = " ".join(hubs)
        count, refusals = send_until_refused(
            lambda i: f"ASSERT {i:s>64} 1 s{i}({arguments}) BECAUSE {because}"
        )
        assert refusals == {"ERR full"}, refusals
        fill_memory()

        peer = Peer()
        timed(f"{count} {name} statements, moved", lambda: peer.apply("RETRACT first 1"))
        assert peer.ask(f"WHY s0({arguments})")[-1] == "OK stands"
        timed(f"{count} {name} statements, withdrawn", lambda: peer.apply(f"RETRACT {last} 1"))
        assert peer.ask(f"WHY s0({arguments})") == ["OK unsupported"]
    finally:
        stop()


def check_spare_lines(name, arguments, count):
    """Each statement stands by a light line, and has heavy ones that a retraction has to try."""
    shutil.rmtree("data", ignore_errors=True)
    start("")
    try:
        hubs = [f"hub{i}({arguments})" for i in range(16)]
        peer = Peer()
        peer.apply("ASSERT first 1 root(1)")
        peer.apply("ASSERT second 1 other(1)")
        for i, hub in enumerate(hubs):
            peer.apply(f"ASSERT hub{i} 1 {hub} BECAUSE other(1)")

        light = [f"ASSERT light{i} 1 s{i}(1) BECAUSE root(1)" for i in range(count)]
        apply_from_many("registry", light)
        because = " ".join(hubs)
        spares, refusals = send_until_refused(
            lambda i: f"ASSERT heavy{i} 1 s{i % count}(1) BECAUSE {because}"
        )
        assert refusals == {"ERR full"}, refusals

        peer = Peer()
        timed(f"{spares} {name} spare lines, taken", lambda: peer.apply("RETRACT first 1"))
        assert peer.ask("WHY s0(1)")[-1] == "OK stands"
        timed(f"{spares} {name} spare lines, withdrawn", lambda: peer.apply("RETRACT second 1"))
        assert peer.ask("WHY s0(1)") == ["OK unsupported"]
    finally:
        stop()


def check_many_lines():
    """A rule gives each of 5,000 conclusions 300 lines, which all need one statement."""
    shutil.rmtree("data", ignore_errors=True)
    start("r: discount(?home) IF lives_in(?home,?area) cold(?area) supplies(?firm,?area)")
    try:
        homes = [f"ASSERT h{i} 1 lives_in(h{i},north)" for i in range(5_000)]
        firms = [f"ASSERT f{i} 1 supplies(f{i},north)" for i in range(300)]
        apply_from_many("registry", homes + firms)
        peer = Peer()
        peer.apply("ASSERT weather 1 cold(north)")
        peer.apply("ASSERT word 1 cold(north) BECAUSE discount(h0)")

        support = peer.ask("SUPPORT cold(north)")
        assert [line.split()[0] for line in support] == ["INDEPENDENT", "ECHO", "OK"]
        timed("many lines, withdrawn", lambda: peer.apply("RETRACT weather 1"))
        assert peer.ask("WHY discount(h0)") == ["OK unsupported"]
    finally:
        stop()


def check_spare_rule():
    """Conclusions stand by a light rule, and a retraction moves them all to a heavy one."""
    shutil.rmtree("data", ignore_errors=True)
    variables = ",".join(f"?v{i}" for i in range(8))
    heavy = " ".join(f"hub{i}({variables})" for i in range(15))
    start(f"light: c(?x) IF a(?x) root(1)\nheavy: c(?x) IF a(?x) {heavy}")
    try:
        peer = Peer()
        peer.apply("ASSERT first 1 root(1)")
        for i in range(15):
            peer.apply(f"ASSERT hub{i} 1 hub{i}({','.join(['a' * 64] * 8)}) BECAUSE other(1)")
        count, refusals = send_until_refused(lambda i: f"ASSERT a{i} 1 a({i})")
        assert refusals == {"ERR full"}, refusals

        # Make room for the hubs, which come last so that nothing stands by them yet.
        for i in itertools.count():
            if peer.ask("ASSERT second 1 other(1)") == ["OK applied"]:
                break
            peer.apply(f"RETRACT a{i} 1")

        timed(f"{count} conclusions, moved to a heavy rule", lambda: peer.apply("RETRACT first 1"))
        assert peer.ask("WHY root(1)") == ["OK unsupported"]
        timed(f"{count} conclusions, withdrawn", lambda: peer.apply("RETRACT second 1"))
        gained, lost = peer.count_events("c")
        assert gained == lost == count
    finally:
        stop()


def fill_memory():
    filler = ",".join(["f" * 64] * 8)
    _, refusals = send_until_refused(
        lambda i: f"ASSERT w{i} 1 w{i}({filler}) BECAUSE missing({filler})"
    )
    assert refusals == {"ERR full"}, refusals


def check_early_retraction():
    """A retraction overtakes its assertion, while another agency has filled the memory."""
    shutil.rmtree("data", ignore_errors=True)
    start("")
    try:
        fill_memory()
        retracted = Peer("tax").ask("RETRACT t1 2")
        apply_from_many("registry", [f"RETRACT w{i} 1" for i in range(2_000)])
        delayed = Peer("tax").ask("ASSERT t1 1 low_income(h17)")
        assert retracted + delayed == ["OK applied", "OK stale"], (retracted, delayed)
    finally:
        stop()


def check_forgetting():
    """An agency forgets its retracted ids while the memory is full."""
    shutil.rmtree("data", ignore_errors=True)
    start("")
    try:
        ids = [f"{i:r>64}" for i in range(20_000)]
        apply_from_many("registry", [f"RETRACT {id} 1" for id in ids])
        fill_memory()

        forgets = [f"FORGET {id}" for id in ids]
        timed("forget when full", lambda: apply_from_many("registry", forgets, "OK forgotten"))
        apply_from_many("registry", [f"ASSERT {id} 1 a(1)" for id in ids], "OK stale")
    finally:
        stop()


def check_distrust(arguments):
    """An agency has filled the memory, and all that stands is its own."""
    shutil.rmtree("data", ignore_errors=True)
    start("")
    try:
        count, refusals = send_until_refused(lambda i: f"ASSERT s{i} 1 s({i}{arguments})")
        assert refusals == {"ERR full"}, refusals
        fill_memory()

        stop()
        timed(f"{count} statements, distrusted", lambda: start("DISTRUST registry"))
        assert Peer("tax").count_events("s") == (count, count)
    finally:
        stop()


if __name__ == "__main__":
    check_distrust("")
    check_distrust(f",{'a' * 64}" * 7)
    check_early_retraction()
    check_forgetting()
    check_spare_rule()
    check_many_lines()
    check("short", "1", 1)
    check("many-valued", ",".join("12345678"), 1)
    check("many-sided", ",".join("12345678"), 16)
    check("long", ",".join(["a" * 64] * 8), 1)
    check("long and many-sided", ",".join(["a" * 64] * 8), 16)
    check_spare_lines("short", "1", 20_000)
    check_spare_lines("long", ",".join(["a" * 64] * 8), 20_000)
    check_spare_lines("one statement's", ",".join(["a" * 64] * 8), 1)
