#!/usr/bin/env python3
"""Flies a takeoff on a running platform, and prints what it does. Usage: takeoff.py [HOST] [PORT]"""
import itertools
import math
import socket
import sys
import time

host = sys.argv[1] if len(sys.argv) > 1 else "127.0.0.1"
link = socket.socket(socket.AF_INET, socket.SOCK_DGRAM)
link.connect((host, int(sys.argv[2]) if len(sys.argv) > 2 else 9000))
link.settimeout(1)
numbers = itertools.count(1)


def ask(request):
    link.send(request.encode())
    verdict, _, *fields = link.recv(1024).decode().split()
    if verdict != "ok":
        sys.exit(f"{request}: {verdict} {fields[0]}")
    return dict(field.split("=") for field in fields)


def aircraft(t):
    """Returns the phase, and the six accelerations, at t seconds."""
    if t < 9:
        return "rolling", [2.0, 0, 0.06 * t * math.sin(25 * t), 0, 0, 0]
    if t < 10:
        return "rotating", [2.0, 0, 0, 0, 0.15, 0]
    if t < 12:
        return "lifting", [1.8, 0, -1.5, 0, -0.075, 0]
    return "climbing", [1.5, 0, 0, 0, 0, 0]


def show(t, phase, push, reply):
    pose, legs, error = ([float(x) for x in reply[key].split(",")] for key in ("pose", "legs", "error"))
    print(
        f"{t:4.1f} {phase:9}{push:6.2f}{push - error[0]:6.2f}{pose[0]:8.2f}{-pose[2]:6.2f}"
        f"{math.degrees(pose[4]):7.1f}{float(reply['scale']):7.2f}  ",
        *(f"{leg:.2f}" for leg in legs),
    )


print("time phase     asked  felt forward    up  pitch  scale   legs")
ask(f"detach {next(numbers)}")
start, t, next_row = time.monotonic(), 0, 0
while t < 15:
    phase, cue = aircraft(t)
    reply = ask(f"cue {next(numbers)} " + " ".join(map(str, cue)))  # The reply comes at the next tick.
    if t >= next_row:
        show(t, phase, cue[0], reply)
        next_row += 0.125 if t < 0.5 else 0.5
    t = time.monotonic() - start

while reply["state"] != "parked":
    time.sleep(1)
    reply = ask("status")
    show(time.monotonic() - start, reply["state"], 0, reply)

ask(f"attach {next(numbers)}")
print("The bridge is attached.")
