"""Runs the built portal and talks to it, for the scripts here and in slow/.

It needs the portal's path in PROGRAM and a free port in PORT, which the test runner sets. The data
and the rules file go in the current folder.
"""
import collections
import contextlib
import itertools
import os
import shutil
import socket
import subprocess
import time
from concurrent.futures import ThreadPoolExecutor

PORT = int(os.environ["PORT"])
TOKENS = {name: f"the-load-test-token-of-{name}" for name in ["tax", "registry", "energy"]}


def launch(rules, address=f"127.0.0.1:{PORT}", **variables):
    """Returns the portal's process at once, whether or not it goes on to listen."""
    with open("rules.txt", "w") as file:
        file.write(rules)
    command = [os.environ["PROGRAM"], "--listen", address, "--rules", "rules.txt"]
    peers = ",".join(f"{name}:{token}" for name, token in TOKENS.items())
    env = {**os.environ, "PEERS": peers, **variables}
    return subprocess.Popen(command, env=env, stdout=subprocess.PIPE)


class Portal:
    def __init__(self, variables):
        self.variables = variables
        self.process = None

    def start(self, rules=""):
        """Kills the portal if it's running, and returns once it's listening again."""
        self.kill()
        self.process = launch(rules, **self.variables)
        assert self.process.stdout.readline().startswith(b"listening")

    def kill(self):
        if self.process:
            self.process.kill()
            self.process.wait()

    def shut_down(self):
        self.process.terminate()
        assert self.process.wait() == 0

    def save_data(self):
        """Kills the portal, and moves its data aside for `restore_data`."""
        self.kill()
        shutil.rmtree("saved", ignore_errors=True)
        shutil.move("data", "saved")

    def restore_data(self):
        self.kill()
        shutil.rmtree("data", ignore_errors=True)
        shutil.copytree("saved", "data")


@contextlib.contextmanager
def running(rules="", **variables):
    """Starts a portal on an empty store, with these environment variables. Kills it at the end."""
    shutil.rmtree("data", ignore_errors=True)
    portal = Portal(variables)
    try:
        portal.start(rules)
        yield portal
    finally:
        portal.kill()


class Peer:
    def __init__(self, name="registry"):
        self.socket = socket.create_connection(("127.0.0.1", PORT), timeout=1_800)
        self.replies = self.socket.makefile()
        assert self.ask(f"AUTH {TOKENS[name]}") == [f"OK {name}"]

    def ask(self, request):
        self.socket.sendall(f"{request}\n".encode())
        lines = []
        while not lines or not lines[-1].startswith(("OK", "ERR")):
            line = self.replies.readline()
            assert line, f"no reply to {request[:80]}"
            lines.append(line.rstrip("\n"))
        return lines

    def apply(self, request, expected="OK applied"):
        reply = self.ask(request)
        assert reply == [expected], (request[:80], reply)

    def collect_lines(self, cursor, predicates):
        """Yields the lines of every page of events after the cursor."""
        state = "more"
        while state == "more":
            *lines, ending = self.ask(f"COLLECT {cursor} {predicates}")
            _, state, cursor = ending.split()
            yield from lines

    def collect(self, cursor, predicates=""):
        """Returns the lines of each event after the cursor."""
        events = []
        for line in self.collect_lines(cursor, predicates):
            if line.startswith(("GAINED", "LOST")):
                events.append([])
            events[-1].append(line)
        return events

    def count_events(self, predicate):
        """Returns the numbers of gains and of losses."""
        kinds = collections.Counter(line.split()[0] for line in self.collect_lines(0, predicate))
        return kinds["GAINED"], kinds["LOST"]

    def count_mine(self, state):
        ids, ending = [], "OK more "
        while ending != "OK done":
            *lines, ending = self.ask(f"MINE {state} {ending.removeprefix('OK more ')}")
            assert ending.startswith("OK"), ending
            ids += [line.split()[1] for line in lines]
        assert ids == sorted(set(ids))
        return len(ids)


def apply_from_many(name, requests, expected="OK applied", peers=64):
    def work(first):
        peer = Peer(name)
        for request in requests[first::peers]:
            peer.apply(request, expected)

    with ThreadPoolExecutor(peers) as pool:
        list(pool.map(work, range(peers)))


def apply_until_full(request_for, peers=32):
    """Sends numbered requests until each peer gets ERR full. Returns how many were applied."""

    def work(first):
        peer = Peer()
        for count in itertools.count():
            [reply] = peer.ask(request_for(count * peers + first))
            if reply != "OK applied":
                assert reply == "ERR full", reply
                return count

    with ThreadPoolExecutor(peers) as pool:
        return sum(pool.map(work, range(peers)))


def while_tax_writes(request):
    """Registry sends the request once, while tax keeps asserting. Each has to be applied."""
    tax, count = Peer("tax"), 0
    with ThreadPoolExecutor(1) as pool:
        applied = pool.submit(Peer().apply, request)
        while not applied.done():
            tax.apply(f"ASSERT x{count} 1 x({count})")
            count += 1
            time.sleep(1)
        applied.result()


def timed(what, work, limit=float("inf")):
    began = time.monotonic()
    result = work()
    seconds = time.monotonic() - began
    print(f"{what}: {seconds:.2f} s", flush=True)
    assert seconds < limit
    return result
