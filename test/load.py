#!/usr/bin/env python3
"""Runs the built server with many full towns at once."""
import asyncio
import os
import random
import subprocess
import time

PORT = int(os.environ["PORT"])
TOWNS = int(os.environ.get("TOWNS", 100))
STREETS = "abcdefghijklmnop"


async def hear_until(reader, words):
    while words not in (line := await reader.readline()):
        assert line, f"the server hung up before saying {words}"


async def join(town, name):
    reader, writer = await asyncio.open_connection("127.0.0.1", PORT)
    writer.write(f"join {town} {name}\n".encode())
    await hear_until(reader, b"Type start")
    return reader, writer


async def open_every_turn(reader, writer):
    """This makes the longest notes, and the most evidence to sort out."""
    links = 0
    while not (line := await reader.readline()).endswith(b"survey a new town.\n"):
        assert line and not line.startswith(b"!"), line
        links += b" -> " in line
        if line.startswith(b"> Choose"):
            writer.write(f"pour {random.choice(STREETS)}\n".encode())
        elif line.startswith(b"> Your turn"):
            writer.write(f"notes\nodds a k\nopen {random.choice(STREETS)}\n".encode())
    assert links == 15
    writer.close()


async def full_game(town):
    players = [await join(town, str(seat) * 16) for seat in range(6)]
    players[0][1].write(b"start\n")
    await asyncio.gather(*(open_every_turn(*player) for player in players))


async def timed(title, work):
    began = time.monotonic()
    await asyncio.wait_for(work, 240)
    print(f"{title}: {time.monotonic() - began:.1f} s")


async def run():
    await timed(f"{TOWNS} full games", asyncio.gather(*(full_game(f"t{n}") for n in range(TOWNS))))


with subprocess.Popen([os.environ["PROGRAM"], "--listen", f"127.0.0.1:{PORT}"], stdout=subprocess.PIPE) as server:
    try:
        assert server.stdout.readline().startswith(b"listening")
        asyncio.run(run())
    finally:
        server.terminate()
assert server.returncode == 0
