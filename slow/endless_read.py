#!/usr/bin/env python3
"""Asks for a read that would take hours. It takes a minute, so the gate doesn't run it.

Run it in an empty folder, with the built portal's path in PROGRAM and a free port in PORT.
"""
import pathlib
import sys

sys.path.insert(0, str(pathlib.Path(__file__).resolve().parent.parent / "test"))
from harness import Peer, apply_from_many, running

with running("r: c(1) IF a(?x) b(?y) d(?z) on(1)"):
    facts = [f"ASSERT {name}{i} 1 {name}({i})" for name in "abd" for i in range(2_000)]
    apply_from_many("registry", facts)
    peer = Peer()
    peer.apply("ASSERT on 1 on(1)")

    peer.socket.settimeout(90)
    assert peer.ask("SUPPORT c(1) 8000000000") == ["ERR slow"]
    assert peer.ask("WHY c(1)")[-1] == "OK stands"
