#!/usr/bin/env python3
"""Uses up an agency's million ids and forgets them. It takes minutes, so the gate doesn't run it.

Run it in an empty folder, with the built portal's path in PROGRAM and a free port in PORT.
"""
import pathlib
import sys

sys.path.insert(0, str(pathlib.Path(__file__).resolve().parent.parent / "test"))
from harness import Peer, apply_from_many, running, timed

ids = [f"{i:h>64}" for i in range(1_000_000)]


def send_for_each(request, some_ids, expected):
    requests = [request.format(id) for id in some_ids]
    timed(f"{len(requests)} of {request}", lambda: apply_from_many("registry", requests, expected))


with running() as portal:
    send_for_each("RETRACT {} 2", ids, "OK applied")
    peer = Peer()
    peer.apply("ASSERT new 1 a(1)", "ERR full")
    peer.apply(f"FORGET {ids[0]}", "OK forgotten")
    peer.apply("ASSERT new 1 a(1)")
    peer.apply(f"ASSERT {ids[0]} 3 a(1)", "ERR full")

    send_for_each("FORGET {}", ids, "OK forgotten")
    timed("restart", portal.start)
    assert timed("list the rest", lambda: Peer().ask("MINE ALL")) == ["LIVE new 1 a(1)", "OK done"]
    send_for_each("ASSERT {} 2 a(2)", ids[::20], "OK stale")
    send_for_each("ASSERT {} 3 a(2)", ids[::20], "OK applied")
