#!/usr/bin/env python3
"""A peer closes its sending side partway through a request, which no scene can do."""
import socket

from harness import Peer, running

with running():
    peer = Peer("tax")
    peer.socket.sendall(b"ASSERT t 1 a(x)\nRETRACT t 1")
    peer.socket.shutdown(socket.SHUT_WR)
    peer.socket.settimeout(60)
    assert peer.replies.read() == "OK applied\n"
    assert Peer("tax").ask("MINE ALL") == ["LIVE t 1 a(x)", "OK done"]
