#!/usr/bin/env python3
"""With a portal's memory full, one agency makes many large reads while another retracts.

The test runner sets PROGRAM and PORT.
"""
import shutil
import time

from full import send_until_refused
from load import Peer, apply_from_many, start, stop, timed

END = 23_000


def fill():
    """Leaves a store in filled/, with a long circle that rests on one fact."""
    start("")
    try:
        links = [f"ASSERT {i:c>64} 1 link({i + 1}) BECAUSE link({i})" for i in range(END)]
        links.append(f"ASSERT end 1 end(1) BECAUSE link({END})")
        links.append("ASSERT echo 1 link(0) BECAUSE end(1)")
        apply_from_many("registry", links + ["ASSERT ground 1 link(0)"])

        # Unlike premises, these fill the memory without adding to the reserve.
        filler = ",".join(["f" * 64] * 8)
        _, refusals = send_until_refused(lambda i: f"ASSERT {i:f>64} 1 filler({filler})")
        assert refusals == {"ERR full"}, refusals
    finally:
        stop()
    shutil.move("data", "filled")


def check(request):
    shutil.rmtree("data", ignore_errors=True)
    shutil.copytree("filled", "data")
    start("")
    try:
        # They never take their replies.
        readers = [Peer("tax") for _ in range(100)]
        for reader in readers:
            reader.socket.sendall(f"{request}\n".encode())
        time.sleep(0.5)

        peer = Peer()
        assert peer.ask(request)[-1].startswith("OK")
        timed(f"withdrawn during {request}", lambda: peer.apply("RETRACT ground 1"))
        assert peer.ask("WHY end(1)") == ["OK unsupported"]
    finally:
        stop()


fill()
check("WHY end(1)")
check("SUPPORT link(0)")
check("COLLECT 0 end")
