#!/usr/bin/env python3
"""Runs the built program, $PROGRAM, at its quota of waiting calls, and shuts it down mid-rush.

It does that once with plain calls, and once with parties among them.
"""
import asyncio
import random

import dispatcher
from dispatcher import CAR_PORT, KEYPAD_PORT

FLOORS, CARS, KEYPADS, PEOPLE_EACH = 100, "ABCDEFGH", 50, 100
rng = random.Random(1)
tickets = set()
refusals = set()


async def car(name):
    """Comes online once the quota is reached, and arrives at each stop at once."""
    while not refusals:
        await asyncio.sleep(0.05)
    reader, writer = await asyncio.open_connection("127.0.0.1", CAR_PORT)
    writer.write(f"{name} at 1 load 0 closed\n".encode())
    async for line in reader:
        _, command, *rest = line.decode().split()
        if command == "stop":
            for doors in ("open", "closed"):
                writer.write(f"{name} at {rest[0]} load 0 {doors}\n".encode())
    writer.close()


async def keypad(done, places):
    """Sends all of its calls at once, and repeats each one that is over the quota."""
    reader, writer = await asyncio.open_connection("127.0.0.1", KEYPAD_PORT)

    def call():
        size = b" for %d" % places if places > 1 else b""
        writer.write(b"call %d %d%b\n" % (*rng.sample(range(1, FLOORS + 1), 2), size))

    for _ in range(PEOPLE_EACH // places):
        call()
    mine = set()
    async for line in reader:
        if line.startswith(b"refused"):
            refusals.add(line)
            asyncio.get_running_loop().call_later(0.2, call)
        else:
            mine.add(int(line.split()[1]))
        if len(mine) == PEOPLE_EACH // places:
            done.set()
    assert not mine & tickets, "two keypads were told of one ticket"
    tickets.update(mine)
    writer.close()


async def deaf_keypad():
    """Never reads its replies, and returns once it has been disconnected for that."""
    _, writer = await asyncio.open_connection("127.0.0.1", KEYPAD_PORT)
    try:
        while True:
            writer.write(b"?\n" * 4096)
            await writer.drain()
    except ConnectionError:
        pass


async def rush(process, sizes):
    done = [asyncio.Event() for _ in range(KEYPADS)]
    devices = asyncio.gather(*map(car, CARS), *map(keypad, done, sizes))
    await deaf_keypad()
    for event in done:
        await event.wait()

    report = await dispatcher.shut_down(process)
    await devices
    assert refusals == {b"refused: too many calls are waiting\n"}, refusals
    label, picked_up, _, _, canceled = report.split()[-5:]
    assert label == b"all" and int(picked_up) >= KEYPADS * PEOPLE_EACH - 2000, report
    assert int(picked_up) + int(canceled) == KEYPADS * PEOPLE_EACH, report
    assert len(tickets) == sum(PEOPLE_EACH // places for places in sizes)


for sizes in [1] * KEYPADS, [1, 1, 2, 4, 5] * (KEYPADS // 5):
    tickets.clear()
    refusals.clear()
    dispatcher.run(lambda process: rush(process, sizes), FLOORS, CARS)
