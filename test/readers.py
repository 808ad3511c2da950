#!/usr/bin/env python3
"""With a portal's memory full, one agency makes many large reads while another retracts."""
import time

from harness import Peer, apply_from_many, apply_until_full, running, timed

END = 23_000


def fill_with_a_circle():
    """The circle is long, and rests on one fact."""
    links = [f"ASSERT {i:c>64} 1 link({i + 1}) BECAUSE link({i})" for i in range(END)]
    links.append(f"ASSERT end 1 end(1) BECAUSE link({END})")
    links.append("ASSERT echo 1 link(0) BECAUSE end(1)")
    apply_from_many("registry", links + ["ASSERT ground 1 link(0)"])

    # Unlike premises, these fill the memory without adding to the reserve.
    filler = ",".join(["f" * 64] * 8)
    apply_until_full(lambda i: f"ASSERT {i:f>64} 1 filler({filler})")


def check_a_retraction_during(request):
    # They never take their replies.
    readers = [Peer("tax") for _ in range(100)]
    for reader in readers:
        reader.socket.sendall(f"{request}\n".encode())
    time.sleep(0.5)

    peer = Peer()
    assert peer.ask(request)[-1].startswith("OK")
    timed(f"withdrawn during {request}", lambda: peer.apply("RETRACT ground 1"))
    assert peer.ask("WHY end(1)") == ["OK unsupported"]


with running(STET_MEMORY="400M") as portal:
    fill_with_a_circle()
    portal.save_data()
    for read in ["WHY end(1)", "SUPPORT link(0)", "COLLECT 0 end"]:
        portal.restore_data()
        portal.start()
        check_a_retraction_during(read)
