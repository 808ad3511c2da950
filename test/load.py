#!/usr/bin/env python3
"""Runs the built portal with long chains, wide rules, the longest lines and many peers.

The test runner sets PROGRAM and PORT. The one argument is how many statements each case makes.
"""
import os
import socket
import subprocess
import sys
import time
from concurrent.futures import ThreadPoolExecutor

SIZE = int(sys.argv[1]) if len(sys.argv) > 1 else 20_000
PORT = int(os.environ["PORT"])
PEERS = ",".join(f"{name}:the-load-test-token-of-{name}" for name in ["tax", "registry", "energy"])
RULES = """
heating: discount(?home) IF lives_in(?home,?district) cold(?district)
inhabited: inhabited(?district) IF lives_in(?home,?district)
"""


def launch(rules, address=f"127.0.0.1:{PORT}", **settings):
    with open("rules.txt", "w") as file:
        file.write(rules)
    command = [os.environ["PROGRAM"], "--listen", address, "--rules", "rules.txt"]
    env = {**os.environ, "PEERS": PEERS, **settings}
    return subprocess.Popen(command, env=env, stdout=subprocess.PIPE)


def start(rules):
    global server
    server = launch(rules)
    assert server.stdout.readline().startswith(b"listening")


def stop():
    server.kill()
    server.wait()


class Peer:
    def __init__(self, name="registry"):
        self.socket = socket.create_connection(("127.0.0.1", PORT), timeout=1_800)
        self.replies = self.socket.makefile()
        assert self.ask(f"AUTH the-load-test-token-of-{name}") == [f"OK {name}"]

    def ask(self, request):
        self.socket.sendall(f"{request}\n".encode())
        lines = []
        while not lines or not lines[-1].startswith(("OK", "ERR")):
            line = self.replies.readline()
            assert line, f"no reply to {request[:80]}"
            lines.append(line.rstrip("\n"))
        return lines

    def apply(self, request, expected="OK applied"):
        reply = self.ask(request)
        assert reply == [expected], (request[:80], reply)

    def collect(self, cursor, predicates=""):
        """Returns the lines of each event after the cursor."""
        events, state = [], "more"
        while state == "more":
            *lines, ending = self.ask(f"COLLECT {cursor} {predicates}")
            _, state, cursor = ending.split()
            for line in lines:
                if line.startswith(("GAINED", "LOST")):
                    events.append([])
                events[-1].append(line)
        return events

    def count_events(self, predicate):
        """Returns the numbers of gains and of losses."""
        gained = lost = 0
        state, cursor = "more", 0
        while state == "more":
            lines = self.ask(f"COLLECT {cursor} {predicate}")
            gained += sum(line.startswith("GAINED") for line in lines)
            lost += sum(line.startswith("LOST") for line in lines)
            _, state, cursor = lines[-1].split()
        return gained, lost

    def count_mine(self, state):
        ids, ending = [], "OK more "
        while ending != "OK done":
            *lines, ending = self.ask(f"MINE {state} {ending.removeprefix('OK more ')}")
            assert ending.startswith("OK"), ending
            ids += [line.split()[1] for line in lines]
        assert ids == sorted(set(ids))
        return len(ids)


def apply_from_many(name, requests, expected="OK applied", peers=64):
    def work(first):
        peer = Peer(name)
        for request in requests[first::peers]:
            peer.apply(request, expected)

    with ThreadPoolExecutor(peers) as pool:
        list(pool.map(work, range(peers)))


def while_tax_writes(request):
    """Registry sends the request once, while tax keeps asserting. Each has to be applied."""
    tax, count = Peer("tax"), 0
    with ThreadPoolExecutor(1) as pool:
        applied = pool.submit(Peer().apply, request)
        while not applied.done():
            tax.apply(f"ASSERT x{count} 1 x({count})")
            count += 1
            time.sleep(1)
        applied.result()


def timed(what, work, limit=float("inf")):
    began = time.monotonic()
    result = work()
    seconds = time.monotonic() - began
    print(f"{what}: {seconds:.2f} s", flush=True)
    assert seconds < limit
    return result


def check_a_circle():
    links = [f"ASSERT c{i} 1 link({(i + 1) % SIZE}) BECAUSE link({i})" for i in range(SIZE)]
    timed("assert a circle", lambda: apply_from_many("tax", links))
    peer = Peer()
    timed("ground it", lambda: peer.apply("ASSERT ground 1 link(0)"))
    assert len(timed("explain its end", lambda: peer.ask(f"WHY link({SIZE - 1})"))) == SIZE + 1
    support = timed("find its echo", lambda: peer.ask("SUPPORT link(0)"))
    assert [line.split()[0] for line in support] == ["INDEPENDENT", "ECHO", "OK"]
    timed("ground it elsewhere", lambda: peer.apply(f"ASSERT ground 2 link({SIZE // 2})"))
    timed("withdraw it", lambda: peer.apply("RETRACT ground 2"))
    assert peer.ask(f"WHY link({SIZE - 1})") == ["OK unsupported"]
    assert timed("collect a page", lambda: peer.ask("COLLECT 0"))[-1].startswith("OK more")


def check_a_district():
    homes = SIZE // 2 - 1
    residents = [f"ASSERT h{i} 1 lives_in(h{i},north)" for i in range(homes)]
    timed("assert a district", lambda: apply_from_many("registry", residents))
    timed("give it a discount", lambda: Peer().apply("ASSERT weather 1 cold(north)"))
    support = timed("list its support", lambda: Peer().ask(f"SUPPORT inhabited(north) {homes - 1}"))
    assert support[-1] == f"OK done {homes}"

    stop()
    timed("restart without the rule", lambda: start(RULES.replace("heating:", "#")))
    server.terminate()
    assert server.wait() == 0
    timed("restart with it", lambda: start(RULES))

    peer = Peer()
    timed("take the discount away", lambda: peer.apply("RETRACT weather 1"))
    assert timed("collect it all", lambda: peer.count_events("discount")) == (2 * homes, 2 * homes)


def check_distrust():
    """Goes on from the circle, whose links are all of tax's ids."""
    assert timed("list what waits", lambda: Peer("tax").count_mine("WAITING")) == SIZE
    assert timed("find none live", lambda: Peer("tax").ask("MINE LIVE")) == ["OK done"]
    Peer().apply("ASSERT ground 3 link(0)")

    stop()
    timed("restart without trust", lambda: start(f"{RULES}DISTRUST tax"))
    assert Peer().ask("WHY link(1)") == ["OK unsupported"]
    assert Peer("tax").count_mine("DISREGARDED") == SIZE

    stop()
    timed("restart with trust", lambda: start(f"{RULES}SOURCE link tax registry"))
    assert Peer("tax").count_mine("LIVE") == SIZE


def check_the_longest_line():
    longest = [f"{i:p>64}({','.join(['a' * 64] * 8)})" for i in range(17)]
    peer = Peer()
    peer.apply(f"ASSERT {'i' * 64} {2**63 - 1} {longest[0]} BECAUSE {' '.join(longest[1:])}")
    for i in range(1, 17):
        peer.apply(f"ASSERT longest{i} 1 {longest[i]}")
    assert len(peer.ask(f"WHY {longest[0]}")) == 18
    assert peer.count_events("p" * 63 + "0") == (1, 0)
    peer.apply(f"RETRACT {'i' * 64} {2**63 - 1}")


if __name__ == "__main__":
    assert launch("unsafe: b(?x) IF a(1)").wait(timeout=60) == 2
    try:
        start(RULES)
        check_the_longest_line()
        check_a_circle()
        check_a_district()
        check_distrust()
    finally:
        stop()
