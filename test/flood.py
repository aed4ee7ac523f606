#!/usr/bin/env python3
"""Fills each address of the built program, $PROGRAM, in turn. The others still have to answer."""
import resource
import socket

import dispatcher
from dispatcher import PORTS

QUOTA = 4096


def connect(port):
    return socket.create_connection(("127.0.0.1", port), timeout=20)


def expect_answers(devices):
    for device in devices:
        device.sendall(b"?\n")
    for device in devices:
        assert device.recv(1024).startswith(b"refused: expected")


def flood(port):
    devices = []
    while len(devices) < QUOTA:
        batch = [connect(port) for _ in range(64)]
        expect_answers(batch)
        devices += batch

    expect_answers([connect(other) for other in PORTS if other != port])
    assert connect(port).recv(1024) == b"", "one too many wasn't closed"

    for device in devices:
        device.shutdown(socket.SHUT_WR)
    for device in devices:
        assert device.recv(1024) == b""


async def scene(_process):
    for port in PORTS:
        flood(port)


_, max_files = resource.getrlimit(resource.RLIMIT_NOFILE)
resource.setrlimit(resource.RLIMIT_NOFILE, (QUOTA + 1000, max_files))
dispatcher.run(scene, top_floor=9, cars=["A"])
