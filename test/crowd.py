#!/usr/bin/env python3
"""Fills the built server's table of senders, which takes more than a simulated network allows, and
checks what a newcomer is told."""
import os
import socket
import subprocess

PORT = int(os.environ["PORT"])


def connect():
    link = socket.socket(socket.AF_INET, socket.SOCK_DGRAM)
    link.connect(("127.0.0.1", PORT))
    link.settimeout(10)
    return link


def ask(link, request):
    link.send(request.encode())
    return link.recv(1024).decode()


def fill_table(count):
    """The system may hand out a port twice, and that's no new sender."""
    ports = set()
    while len(ports) < count:
        with connect() as link:
            if (port := link.getsockname()[1]) not in ports:
                ports.add(port)
                assert ask(link, "attach 1").startswith("ok 1 ")


command = [os.environ["PROGRAM"], "--listen", f"127.0.0.1:{PORT}"]
server = subprocess.Popen(command, stdout=subprocess.PIPE)
try:
    assert server.stdout.readline() == f"listening on 127.0.0.1:{PORT}\n".encode()
    newcomer, console = connect(), connect()
    assert ask(console, "tune 1 motion=off").startswith("ok 1 ")
    fill_table(9_999)

    reply = ask(newcomer, "cue 1 0 0 -3 0 0 0")
    assert reply.startswith("refused 1 reason=too_many_senders "), reply
    assert " error=0.000000,0.000000,-3.000000,0.000000,0.000000,0.000000 " in reply, reply

    reply = ask(newcomer, "tune 2 tilt=4 motion=on")
    assert reply.startswith("refused 2 reason=too_many_senders "), reply
    reply = ask(newcomer, "settings")
    assert reply.startswith("ok 0 ") and " tilt=15.000000 " in reply, reply
    assert reply.endswith(" motion=off\n"), reply
finally:
    server.kill()
