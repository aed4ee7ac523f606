#!/usr/bin/env python3
"""Fills each address of the built program, $PROGRAM, in turn. The others still have to answer."""
import os
import resource
import socket
import subprocess

QUOTA = 4096
PORTS = [int(os.environ["PORT"]) + n for n in range(3)]


def connect(port):
    return socket.create_connection(("127.0.0.1", port), timeout=20)


def expect_answers(devices):
    for device in devices:
        device.sendall(b"?\n")
    for device in devices:
        assert device.recv(1024).startswith(b"refused: expected")


def flood(port):
    devices = []
    while len(devices) < QUOTA:
        batch = [connect(port) for _ in range(64)]
        expect_answers(batch)
        devices += batch

    expect_answers([connect(other) for other in PORTS if other != port])
    assert connect(port).recv(1024) == b"", "one too many wasn't closed"

    for device in devices:
        device.shutdown(socket.SHUT_WR)
    for device in devices:
        assert device.recv(1024) == b""


_, max_files = resource.getrlimit(resource.RLIMIT_NOFILE)
resource.setrlimit(resource.RLIMIT_NOFILE, (QUOTA + 1000, max_files))
addresses = [f"--{role}=127.0.0.1:{port}" for role, port in zip(("keypads", "cars", "office"), PORTS)]
process = subprocess.Popen(
    [os.environ["PROGRAM"], "--top-floor", "9", "A", *addresses], stderr=subprocess.PIPE)
try:
    assert b"taking calls" in process.stderr.readline()
    for port in PORTS:
        flood(port)
finally:
    process.kill()
