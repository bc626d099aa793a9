#!/usr/bin/env python3
"""Measures how well the built server's computers play, and how promptly.

The games are really random. Each limit on strength is over five standard errors from what's usual.
"""
import asyncio
import collections
import contextlib
import os
import re
import statistics
import time

PORT = int(os.environ["PORT"])
GAMES = 200


@contextlib.asynccontextmanager
async def running_server(port):
    server = await asyncio.create_subprocess_exec(
        os.environ["PROGRAM"], "--listen", f"127.0.0.1:{port}", stdout=asyncio.subprocess.PIPE)
    try:
        assert (await server.stdout.readline()).startswith(b"listening")
        yield
    finally:
        server.terminate()
        await server.wait()
    assert server.returncode == 0


class Ann:
    """A person who only passes."""

    async def join(self, port, town, computers):
        self.reader, self.writer = await asyncio.open_connection("127.0.0.1", port)
        self.longest_wait = 0
        self.say(f"join {town} ann", *(f"hire {computer}" for computer in computers))
        return self

    def say(self, *lines):
        self.writer.write("".join(f"{line}\n" for line in lines).encode())

    async def hear(self):
        began = time.monotonic()
        line = (await asyncio.wait_for(self.reader.readline(), 60)).decode()
        self.longest_wait = max(self.longest_wait, time.monotonic() - began)
        assert line and not line.startswith("!") and "out of time" not in line, line
        return line

    async def play(self):
        """Returns all that she was told in one game."""
        self.say("start")
        heard = ""
        while not heard.endswith("survey a new town.\n"):
            heard += (line := await self.hear())
            if line.startswith("> "):
                self.say("pass")
        audit(heard)
        return heard


def audit(game):
    """Every opening and claim is a computer's. Those named nov are novices."""
    for day in game.split(", dawn.")[1:]:
        opened = re.findall(r"to open (\w+)", day)
        assert len(opened) == len(set(opened)), day
        assert re.findall(r"(\w+) \S+ passes", day.partition("08:00")[0]) == ["ann"], day
    for name, verdict in re.findall(r"^(\w+) \S+ stakes .*: (.*)", game, re.M):
        assert re.match("RIGHT, and wins [1-9]", verdict) or (name != "nov" and "WRONG" in verdict), game


def coins(game, name):
    return int(re.search(rf"\b{name} \S+ (\d+)", game.splitlines()[-2])[1])


async def series(port, *lineups):
    """Each series has a server to itself, so that they can run side by side."""
    async def play_all(town, lineup):
        ann = await Ann().join(port, town, lineup)
        games = [await ann.play() for _ in range(GAMES // len(lineups))]
        ann.writer.close()
        return games

    async with running_server(port):
        games = sum(await asyncio.gather(*(play_all(f"t{n}", each) for n, each in enumerate(lineups))), [])
    for computer in lineups[0]:
        pours = collections.Counter(re.search(rf"{computer[:3]} \S+ poured at (\w+) on day 1", game)[1] for game in games)
        assert max(pours.values()) <= GAMES / 4, pours
    return games


async def strength():
    novice, expert = "nov novice", "exp expert"
    novices, experts, both = await asyncio.gather(
        series(PORT, [novice]), series(PORT + 1, [expert]), series(PORT + 2, [novice, expert], [expert, novice]))
    novice_mean = statistics.mean(coins(game, "nov") for game in novices)
    expert_mean = statistics.mean(coins(game, "exp") for game in experts)
    wins = sum(coins(game, "exp") > coins(game, "nov") for game in both)
    print(f"a novice averages {novice_mean:.0f} and an expert {expert_mean:.0f}, and is ahead in {wins} of {GAMES}")
    assert 100 <= novice_mean <= 130 and expert_mean >= 150 and wins >= 134


async def pace():
    experts = [f"exp{n} expert" for n in range(5)]
    async with running_server(PORT):
        alone = await Ann().join(PORT, "quiet", experts)
        await alone.play()
        print(f"on a quiet server, the slowest move took {alone.longest_wait:.3f} s")
        assert alone.longest_wait < 0.5

        async def play_flat_out(ann):
            for _ in range(2):
                await ann.play()

        asker = await Ann().join(PORT, "asker", [])
        asker.say("start")
        busy = [await Ann().join(PORT, f"busy{n}", experts) for n in range(10)]
        games, slowest = asyncio.gather(*map(play_flat_out, busy)), 0
        while not games.done():
            began = time.monotonic()
            asker.say("odds a k")
            while not (await asker.hear()).startswith("That Abbey"):
                pass
            slowest = max(slowest, time.monotonic() - began)
            await asyncio.sleep(0.01)
        await games
        print(f"beside ten towns of experts, the slowest quote took {slowest:.3f} s")
        assert slowest < 0.5
        for ann in [alone, asker, *busy]:
            ann.writer.close()


asyncio.run(pace())
os.nice(10)  # This part fills three cores, and the scripts that run beside it are being timed.
asyncio.run(strength())
