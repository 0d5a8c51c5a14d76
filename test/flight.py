#!/usr/bin/env python3
"""Flies the built server in real time, through a flood and a stall, and checks its replies against
README.md's numbers with arithmetic of its own."""
import itertools
import os
import random
import signal
import socket
import subprocess
import time
from math import cos, dist, hypot, radians, sin, sqrt

PORT = int(os.environ["PORT"])
HEIGHT = sqrt(2.8**2 - (2.0**2 + 1.5**2 - 2 * 2.0 * 1.5 * cos(radians(40))))
G = 9.80665
TICK = 0.01
numbers = itertools.count(1)
seen = {}  # by tick


def connect():
    link = socket.socket(socket.AF_INET, socket.SOCK_DGRAM)
    link.connect(("127.0.0.1", PORT))
    link.settimeout(10)
    return link


def ask(link, request):
    link.send(request.encode())
    return read_reply(link)


def read_reply(link):
    verdict, _, *fields = link.recv(1024).decode().split()
    reply = dict(field.split("=") for field in fields) | {"verdict": verdict}
    for key in "pose", "legs", "error":
        reply[key] = [float(number) for number in reply[key].split(",")]
    seen.setdefault(int(reply["tick"]), reply)
    return reply


def rotation(roll, pitch, yaw):
    sr, cr, sp, cp, sy, cy = sin(roll), cos(roll), sin(pitch), cos(pitch), sin(yaw), cos(yaw)
    return [
        [cp * cy, sr * sp * cy - cr * sy, cr * sp * cy + sr * sy],
        [cp * sy, sr * sp * sy + cr * cy, cr * sp * sy - sr * cy],
        [-sp, sr * cp, cr * cp],
    ]


def leg_lengths(pose):
    for floor, deck in (10, 50), (110, 70), (130, 170), (230, 190), (250, 290), (350, 310):
        x, y = 1.5 * cos(radians(deck)), 1.5 * sin(radians(deck))
        top = [at + row[0] * x + row[1] * y for at, row in zip(pose, rotation(*pose[3:]))]
        yield dist(top, (2.0 * cos(radians(floor)), 2.0 * sin(radians(floor)), HEIGHT))


def felt(earlier, middle, later):
    """What an accelerometer on the deck would read, less 1 g, given three poses a tick apart."""
    push = [(earlier[i] - 2 * middle[i] + later[i]) / TICK**2 for i in range(3)]
    push[2] -= G
    turn = rotation(*middle[3:])
    return [sum(turn[i][axis] * push[i] for i in range(3)) + (0, 0, G)[axis] for axis in range(3)]


def spin(earlier, later):
    """What a gyroscope on the deck would read, on average, between two poses a tick apart."""
    a, b = rotation(*earlier[3:]), rotation(*later[3:])
    turn = [[sum(a[k][i] * b[k][j] for k in range(3)) for j in range(3)] for i in range(3)]
    return [(turn[i][j] - turn[j][i]) / (2 * TICK) for i, j in ((2, 1), (0, 2), (1, 0))]


def turning(earlier, middle, later):
    return [(b - a) / TICK for a, b in zip(spin(earlier, middle), spin(middle, later))]


def fly(link):
    rng = random.Random(1)
    for size in 1, 10_000, 3, 30, 0, 300, 2, 10:
        cue = [round(rng.uniform(-size, size), 3) for _ in range(6)]
        for _ in range(50):
            reply = ask(link, f"cue {next(numbers)} " + " ".join(map(str, cue)))
            assert reply["verdict"] == "ok", reply
            reply["cue"] = cue


def tune(link):
    """The longest tune that fits in a datagram, with the settings that ask the most of the legs."""
    request = f"tune {next(numbers)} gain=2,2,2,2,2,2 fade=5,5,5,5,5,5 lean=15 motion=on tilt=14."
    assert ask(link, request.ljust(1024, "9"))["verdict"] == "ok"
    link.send(b"settings")
    gain, fade = (",".join([f"{value:.6f}"] * 6) for value in (2, 5))
    settings = link.recv(1024).decode().split()[2:]
    expected = [f"gain={gain}", f"fade={fade}", "tilt=15.000000", "lean=15.000000", "motion=on"]
    assert settings == expected, settings


def switch_off_and_on(link):
    """The stream goes on throughout, and resumes on a deck that hasn't yet parked."""
    assert ask(link, f"tune {next(numbers)} motion=off")["verdict"] == "ok"
    for _ in range(50):
        time.sleep(TICK)
        reply = ask(link, f"cue {next(numbers)} 10000 -10000 10000 -10000 10000 -10000")
        assert reply["reason"] == "motion_off", reply
    assert reply["state"] == "settling", reply
    assert ask(link, f"tune {next(numbers)} motion=on")["verdict"] == "ok"


def burst(link):
    """Cues that arrive within one tick are each answered, in order, with that tick's report. Only
    their errors differ, and by just as much as the cues do."""
    heaves = {next(numbers): at % 5 - 2 for at in range(20)}
    for number, heave in heaves.items():
        link.send(f"cue {number} 0 0 {heave} 0 0 0".encode())
    reports = {}
    for number, heave in heaves.items():
        verdict, answered, *fields = link.recv(1024).decode().split()
        assert (verdict, answered) == ("ok", str(number)), (verdict, answered, number)
        report = dict(field.split("=") for field in fields)
        errors = report.pop("error").split(",")
        felt_heave = heave - float(errors.pop(2))
        first = reports.setdefault(report["tick"], (report, errors, felt_heave))
        assert first[:2] == (report, errors) and abs(first[2] - felt_heave) < 1.1e-6, fields


def flood(seconds, requests):
    link, end = connect(), time.monotonic() + seconds
    while time.monotonic() < end:
        link.send(next(requests))


def ask_past_flood(request):
    """A request may be dropped while the flood still fills the server's buffer."""
    for _ in range(20):
        link = connect()
        link.settimeout(0.5)
        try:
            return ask(link, request)
        except TimeoutError:
            pass
    raise AssertionError("the server stopped answering")


def stall(link):
    """A cue that comes during a stall is played after the missed ticks, and not in the past."""
    while (before := ask(link, "status"))["state"] == "cueing":
        time.sleep(TICK)
    time.sleep(TICK / 2)  # The server is then most likely waiting for a packet.
    server.send_signal(signal.SIGSTOP)
    time.sleep(1)
    link.send(f"cue {next(numbers)} 0 0 0 0 0 0".encode())
    server.send_signal(signal.SIGCONT)
    reply = read_reply(link)
    assert reply["verdict"] == "ok" and int(reply["tick"]) >= int(before["tick"]) + 100, reply


def check_replies():
    for reply in seen.values():
        assert all(2.2 <= leg <= 3.4 for leg in reply["legs"]), reply
        assert dist(reply["legs"], list(leg_lengths(reply["pose"]))) < 1e-5, reply

    for before, after in itertools.pairwise(sorted(seen)):
        for a, b in zip(seen[before]["legs"], seen[after]["legs"]):
            assert abs(b - a) <= 0.6 * (after - before) * TICK + 1e-9, (seen[before], seen[after])

    # Poses are rounded to a micrometer, which can put each axis off by 0.02 m/s².
    ticks = [tick for tick in seen if "cue" in seen[tick] and {tick - 1, tick - 2} <= seen.keys()]
    assert ticks
    for tick in ticks:
        reply = seen[tick]
        reported = [asked - missing for asked, missing in zip(reply["cue"], reply["error"])]
        poses = [seen[tick - i]["pose"] for i in (2, 1, 0)]
        assert dist(reported[:3], felt(*poses)) < 0.04, reply

        # Roll and yaw share their rounding, and the reply's spin is the one at the tick's end.
        angular = turning(*poses)
        assert dist(reported[3:], angular) < 0.05 + 0.01 * hypot(*angular), reply


command = [os.environ["PROGRAM"], "--listen", f"127.0.0.1:{PORT}"]
server = subprocess.Popen(command, stdout=subprocess.PIPE)
try:
    assert server.stdout.readline() == f"listening on 127.0.0.1:{PORT}\n".encode()
    link = connect()
    first, started = ask(link, f"cue {next(numbers)} 1 0 0 0 0 0"), time.monotonic()
    assert first["reason"] == "bridge_attached"
    ask(link, f"detach {next(numbers)}")
    fly(link)
    burst(link)
    tune(link)
    switch_off_and_on(link)
    fly(link)

    flood(1, (f"cue {n} 10000 -10000 {n % 200 - 100} 0 0 0".encode() for n in itertools.count(1)))
    flood(0.5, itertools.cycle([b"\xff" * 1024, b"cue " * 16_000, b""]))
    ask_past_flood("status")
    stall(link)

    while (last := ask(link, "status"))["state"] != "parked":
        assert int(last["tick"]) < 6000, "the platform didn't settle"
        time.sleep(0.05)

    drift = (int(last["tick"]) - int(first["tick"])) * TICK - (time.monotonic() - started)
    assert abs(drift) < 0.5, f"the platform's time is off by {drift} s"
    assert ask(link, f"attach {next(numbers)}")["legs"] == [2.8] * 6
    check_replies()

    server.terminate()
    assert server.wait(10) == 0
finally:
    server.kill()
