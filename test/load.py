#!/usr/bin/env python3
"""Runs the built portal with long chains, wide rules, the longest lines and many peers.

The one argument is how many statements each case makes.
"""
import sys

from harness import Peer, apply_from_many, launch, running, timed

SIZE = int(sys.argv[1]) if len(sys.argv) > 1 else 20_000
RULES = """
heating: discount(?home) IF lives_in(?home,?district) cold(?district)
inhabited: inhabited(?district) IF lives_in(?home,?district)
"""


def check_a_circle():
    links = [f"ASSERT c{i} 1 link({(i + 1) % SIZE}) BECAUSE link({i})" for i in range(SIZE)]
    timed("assert a circle", lambda: apply_from_many("tax", links))
    peer = Peer()
    timed("ground it", lambda: peer.apply("ASSERT ground 1 link(0)"))
    assert len(timed("explain its end", lambda: peer.ask(f"WHY link({SIZE - 1})"))) == SIZE + 1
    support = timed("find its echo", lambda: peer.ask("SUPPORT link(0)"))
    assert [line.split()[0] for line in support] == ["INDEPENDENT", "ECHO", "OK"]
    timed("ground it elsewhere", lambda: peer.apply(f"ASSERT ground 2 link({SIZE // 2})"))
    timed("withdraw it", lambda: peer.apply("RETRACT ground 2"))
    assert peer.ask(f"WHY link({SIZE - 1})") == ["OK unsupported"]
    assert timed("collect a page", lambda: peer.ask("COLLECT 0"))[-1].startswith("OK more")


def check_a_district(portal):
    homes = SIZE // 2 - 1
    residents = [f"ASSERT h{i} 1 lives_in(h{i},north)" for i in range(homes)]
    timed("assert a district", lambda: apply_from_many("registry", residents))
    timed("give it a discount", lambda: Peer().apply("ASSERT weather 1 cold(north)"))
    support = timed("list its support", lambda: Peer().ask(f"SUPPORT inhabited(north) {homes - 1}"))
    assert support[-1] == f"OK done {homes}"

    timed("restart without the rule", lambda: portal.start(RULES.replace("heating:", "#")))
    portal.shut_down()
    timed("restart with it", lambda: portal.start(RULES))

    peer = Peer()
    timed("take the discount away", lambda: peer.apply("RETRACT weather 1"))
    assert timed("collect it all", lambda: peer.count_events("discount")) == (2 * homes, 2 * homes)


def check_distrust(portal):
    """Goes on from the circle, whose links are all of tax's ids."""
    assert timed("list what waits", lambda: Peer("tax").count_mine("WAITING")) == SIZE
    assert timed("find none live", lambda: Peer("tax").ask("MINE LIVE")) == ["OK done"]
    Peer().apply("ASSERT ground 3 link(0)")

    timed("restart without trust", lambda: portal.start(f"{RULES}DISTRUST tax"))
    assert Peer().ask("WHY link(1)") == ["OK unsupported"]
    assert Peer("tax").count_mine("DISREGARDED") == SIZE

    timed("restart with trust", lambda: portal.start(f"{RULES}SOURCE link tax registry"))
    assert Peer("tax").count_mine("LIVE") == SIZE


def check_the_longest_line():
    longest = [f"{i:p>64}({','.join(['a' * 64] * 8)})" for i in range(17)]
    peer = Peer()
    peer.apply(f"ASSERT {'i' * 64} {2**63 - 1} {longest[0]} BECAUSE {' '.join(longest[1:])}")
    for i in range(1, 17):
        peer.apply(f"ASSERT longest{i} 1 {longest[i]}")
    assert len(peer.ask(f"WHY {longest[0]}")) == 18
    assert peer.count_events("p" * 63 + "0") == (1, 0)
    peer.apply(f"RETRACT {'i' * 64} {2**63 - 1}")


assert launch("unsafe: b(?x) IF a(1)").wait(timeout=60) == 2
with running(RULES) as portal:
    check_the_longest_line()
    check_a_circle()
    check_a_district(portal)
    check_distrust(portal)
