#!/usr/bin/env python3
"""Runs the built server with many full towns at once, a flood, and a client that never reads."""
import asyncio
import os
import random
import socket
import subprocess
import time

PORT = int(os.environ["PORT"])
TOWNS = int(os.environ.get("TOWNS", 100))
STREETS = "abcdefghijklmnop"


async def hear_until(reader, words):
    while words not in (line := await reader.readline()):
        assert line, f"the server hung up before saying {words}"


async def join(town, name, **connection):
    reader, writer = await asyncio.open_connection(**(connection or {"host": "127.0.0.1", "port": PORT}))
    writer.write(f"join {town} {name}\n".encode())
    await hear_until(reader, b"Type start")
    return reader, writer


async def open_every_turn(reader, writer):
    """This makes the longest notes, and the most evidence to sort out."""
    links = 0
    while not (line := await reader.readline()).endswith(b"survey a new town.\n"):
        assert line and not line.startswith(b"!"), line
        links += b" -> " in line
        if line.startswith(b"> Choose"):
            writer.write(f"pour {random.choice(STREETS)}\n".encode())
        elif line.startswith(b"> Your turn"):
            writer.write(f"notes\nodds a k\nopen {random.choice(STREETS)}\n".encode())
    assert links == 15
    writer.close()


async def full_game(town):
    players = [await join(town, str(seat) * 16) for seat in range(6)]
    players[0][1].write(b"start\n")
    await asyncio.gather(*(open_every_turn(*player) for player in players))


async def flood_a_deaf_client():
    """A client that never reads holds nobody up, and is dropped once it has fallen behind."""
    narrow = socket.socket()
    narrow.setsockopt(socket.SOL_SOCKET, socket.SO_RCVBUF, 4096)
    narrow.connect(("127.0.0.1", PORT))
    deaf_reader, _deaf_writer = await join("flood", "deaf", sock=narrow)
    reader, writer = await join("flood", "noisy")
    for _ in range(150):
        writer.write(b"leave\njoin flood noisynoisynoisy\n" * 1000 + b"help\n")
        await hear_until(reader, b"first letter")
    await hear_until(deaf_reader, b"You fell too far behind")
    await hear_until(reader, b"deaf leaves town")
    writer.close()


async def timed(title, work):
    began = time.monotonic()
    await asyncio.wait_for(work, 240)
    print(f"{title}: {time.monotonic() - began:.1f} s")


async def run():
    await timed(f"{TOWNS} full games", asyncio.gather(*(full_game(f"t{n}") for n in range(TOWNS))))
    await timed("a flood", flood_a_deaf_client())


with subprocess.Popen([os.environ["PROGRAM"], "--listen", f"127.0.0.1:{PORT}"], stdout=subprocess.PIPE) as server:
    try:
        assert server.stdout.readline().startswith(b"listening")
        asyncio.run(run())
    finally:
        server.terminate()
assert server.returncode == 0
