"""Starts the built program, $PROGRAM, for the scripts in this folder."""
import asyncio
import os
import signal

PORTS = KEYPAD_PORT, CAR_PORT, OFFICE_PORT = [int(os.environ["PORT"]) + n for n in range(3)]


def run(scene, top_floor, cars):
    """Plays `scene(process)` once the program takes calls, and leaves nothing running."""
    asyncio.run(asyncio.wait_for(_run(scene, top_floor, cars), 120))


async def _run(scene, top_floor, cars):
    process = await asyncio.create_subprocess_exec(
        os.environ["PROGRAM"], "--top-floor", str(top_floor), *cars,
        "--keypads", f"127.0.0.1:{KEYPAD_PORT}",
        "--cars", f"127.0.0.1:{CAR_PORT}",
        "--office", f"127.0.0.1:{OFFICE_PORT}",
        stdout=asyncio.subprocess.PIPE, stderr=asyncio.subprocess.PIPE)
    try:
        assert b"taking calls" in await process.stderr.readline()
        await scene(process)
    finally:
        if process.returncode is None:
            process.kill()
            await process.wait()


async def shut_down(process):
    """Checks that the program ends well at a signal, and returns its report."""
    process.send_signal(signal.SIGTERM)
    report, log = await process.communicate()
    assert process.returncode == 0, log
    return report
