#!/usr/bin/env python3
"""Has the portal refuse to start in each way that it can, with each kind of change to its file."""
import contextlib
import socket

from harness import PORT, Peer, apply_from_many, launch, running

USUAL = "transit: discount(?home) IF low_income(?home)\nSOURCE cold tax\n"
CHANGED = [
    "",
    f"{USUAL}DISTRUST tax\n",
    f"{USUAL}SOURCE low_income\n",
    f"{USUAL}rebate: rebate(?home) IF discount(?home)\n",
]

# It's set aside for documentation, so no machine can listen there.
NOBODYS = "192.0.2.1"


def what_peers_see():
    peer = Peer()
    return peer.ask("COLLECT 0") + peer.ask("WHY discount(h1)") + peer.ask("WHY cold(north)")


def check_refused(exit_code, extra_line="", **how):
    for rules in CHANGED:
        assert launch(rules + extra_line, **how).wait(timeout=60) == exit_code, (extra_line, how)
        portal.start(USUAL)
        assert what_peers_see() == seen, f"{rules + extra_line!r} with {how} changed what peers see"
        portal.kill()


def check_an_early_peer():
    """It connects as soon as it can, while a start derives 10,000 pairs."""
    server = launch("pairs: pair(?a,?b) IF home(?a) flat(?b)")
    try:
        while server.poll() is None:
            with contextlib.suppress(ConnectionRefusedError):
                assert Peer().ask("WHY discount(h1)") == ["OK unsupported"]
                return
        raise AssertionError("the portal didn't start")
    finally:
        server.kill()
        server.wait()


with running(USUAL) as portal:
    apply_from_many("registry", [f"ASSERT h{i} 1 home(h{i})" for i in range(200)])
    apply_from_many("registry", [f"ASSERT f{i} 1 flat(f{i})" for i in range(50)])
    Peer("tax").apply("ASSERT t 1 low_income(h1)")
    Peer().apply("ASSERT c 1 cold(north)", "OK disregarded")
    seen = what_peers_see()
    for rules in CHANGED:
        assert launch(rules, address=f"127.0.0.1:{PORT + 1}").wait(timeout=60) == 3
    portal.kill()

    check_refused(2, "not a rule")
    check_refused(2, "DISTRUST stranger")
    check_refused(2, PEERS="")
    check_refused(2, BACKUP_MAX_LAG="soon")
    check_refused(2, "pairs: pair(?a,?b) IF home(?a) home(?b)", STET_MEMORY="400M")
    with socket.create_server(("127.0.0.1", PORT + 1)):
        check_refused(1, address=f"127.0.0.1:{PORT + 1}")
    check_refused(1, address=f"{NOBODYS}:{PORT}")
    check_refused(1, address=f"{NOBODYS}:0")
    check_an_early_peer()
