#!/usr/bin/env python3
"""Locks every floor of a tall building, while the built program, $PROGRAM, is at its quota of calls.

Two office connections do that at the same time, one from each end.
"""
import asyncio
import random

import dispatcher
from dispatcher import CAR_PORT, KEYPAD_PORT, OFFICE_PORT

FLOORS, CARS, KEYPADS, CALLS_EACH = 1000, "ABCDEFGH", 20, 100
LOCKED_LINES = [f"floor {floor} is locked" for floor in range(1, FLOORS + 1)]
rng = random.Random(1)


class Device:
    @classmethod
    async def connect(cls, port):
        device = cls()
        device.reader, device.writer = await asyncio.open_connection("127.0.0.1", port)
        return device

    def send(self, line):
        self.writer.write(f"{line}\n".encode())

    async def hear(self, count):
        return [(await self.reader.readuntil()).decode().strip() for _ in range(count)]


async def make_calls(keypad):
    """Returns its tickets, each as in "ticket 1 from 3 to 7"."""
    for _ in range(CALLS_EACH):
        keypad.send("call %d %d" % tuple(rng.sample(range(1, FLOORS + 1), 2)))
    return [" ".join(line.split()[:6]) for line in await keypad.hear(CALLS_EACH)]


async def expect_canceled(keypad, tickets):
    """Each ticket may be given a car as room is freed, but its last answer is that it's canceled."""
    left = set(tickets)
    while left:
        words = (await keypad.hear(1))[0].split()
        ticket = " ".join(words[:6])
        assert ticket in left, words
        if words[6] == "canceled":
            left.remove(ticket)


async def lock_all(office, floors):
    for floor in floors:
        office.send(f"lock {floor}")
    assert sorted(await office.hear(2 * FLOORS)) == sorted(["ok"] * FLOORS + LOCKED_LINES)


async def scene(process):
    cars = await Device.connect(CAR_PORT)
    for name in CARS:
        cars.send(f"{name} at 1 load 0 closed")
    await cars.hear(len(CARS))
    offices = [await Device.connect(OFFICE_PORT) for _ in range(2)]
    for office in offices:
        office.send("unlock 1")
        assert await office.hear(1) == ["ok"]

    keypads = [await Device.connect(KEYPAD_PORT) for _ in range(KEYPADS)]
    tickets = await asyncio.gather(*map(make_calls, keypads))
    floors = range(1, FLOORS + 1)
    await asyncio.gather(
        *map(lock_all, offices, [floors, reversed(floors)]), *map(expect_canceled, keypads, tickets))

    offices[0].send("status")
    assert (await offices[0].hear(len(CARS) + FLOORS + 1))[len(CARS):] == LOCKED_LINES + ["ok"]
    report = await dispatcher.shut_down(process)
    assert report.split()[-5:] == [b"all", b"0", b"-", b"-", b"%d" % (KEYPADS * CALLS_EACH)], report


dispatcher.run(scene, FLOORS, CARS)
