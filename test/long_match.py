#!/usr/bin/env python3
"""Corrects the start of a match far longer than any real one, in the built program."""
import fcntl
import json
import os
import pty
import select
import struct
import subprocess
import termios
import time

OVERS = 5000


def side(name, deliveries):
    """Returns a side as the first version saved it."""
    players = [f"{name} {n}" for n in range(1, 12)]
    return {"name": name, "players": players, "deliveries": deliveries}


def singles(count):
    return [{"kind": "fair", "runs": 1, "bowler": 9 + ball // 6 % 2} for ball in range(count)]


def wait_for(terminal, text):
    output = b""
    deadline = time.monotonic() + 30
    while text.encode() not in output:
        assert time.monotonic() < deadline, f"it didn't show {text!r}"
        if select.select([terminal], [], [], 1)[0]:
            output += os.read(terminal, 65536)


balls = OVERS * 6
with open("match.json", "w") as file:
    first, chase = side("Home", singles(balls)), side("Away", singles(balls))
    json.dump({"overs": OVERS, "first": first, "chase": chase}, file)

terminal, child_end = pty.openpty()
fcntl.ioctl(child_end, termios.TIOCSWINSZ, struct.pack("HHHH", 24, 120, 0, 0))
program = subprocess.Popen(
    [os.environ["PROGRAM"], "match.json"],
    stdin=child_end,
    stdout=child_end,
    env={**os.environ, "TERM": "xterm"},
    start_new_session=True,
)
try:
    wait_for(terminal, "Match tied")
    os.write(terminal, b"\t\x1b[H0")
    wait_for(terminal, f"{balls - 1:,} balls changed batter")
    os.write(terminal, b"ehnep")
    wait_for(terminal, "5pen")
    os.write(terminal, b"t\x1b[B\x1b[Bnde Kock\r")
    wait_for(terminal, "[de Kock]")
    os.write(terminal, b"\tt")  # A look at the other team stays in this innings.
    wait_for(terminal, "deK")
    os.write(terminal, b"q")
    wait_for(terminal, "\x1b[?1049l")  # This puts the shell's screen back.
    assert program.wait(30) == 0
finally:
    program.kill()

with open("match.json") as file:
    saved = json.load(file)
hurt, penalty, *rest = saved["first"]["entries"]
assert hurt == {"event": {"leaving": {"exit": "retired_hurt", "batter": 1}}}, hurt
assert penalty == {"event": "penalty"}, penalty
assert [cell["ball"]["runs"] for cell in rest] == [0] + [1] * (balls - 1)
assert len(saved["chase"]["entries"]) == balls
assert saved["first"]["short_names"] == ["de Kock"] + [None] * 10
