#!/usr/bin/env python3
"""Measures how well the built server's computers play, and how promptly.

The games are really random. Each limit on strength is over five standard errors from what's usual.
"""
import collections
import concurrent.futures
import os
import re
import statistics
import time

from harness import PORT, Client, running_server, seconds_for, side_by_side

GAMES = 200


class Ann(Client):
    """A person who only passes."""

    def __init__(self, town, computers, port=PORT):
        super().__init__(port)
        self.longest_wait = 0
        self.send(f"join {town} ann", *(f"hire {computer}" for computer in computers))

    def hear_line(self):
        began = time.monotonic()
        line = super().hear_line()
        self.longest_wait = max(self.longest_wait, time.monotonic() - began)
        assert not line.startswith("!") and "out of time" not in line, line
        return line

    def play(self):
        """Returns all that she was told in one game."""
        self.send("start")
        heard = ""
        while not heard.endswith("survey a new town.\n"):
            heard += (line := self.hear_line())
            if line.startswith("> "):
                self.send("pass")
        audit(heard)
        return heard


def audit(game):
    """Every opening and claim is a computer's. Those named nov are novices."""
    for day in game.split(", dawn.")[1:]:
        opened = re.findall(r"to open (\w+)", day)
        assert len(opened) == len(set(opened)), day
        assert re.findall(r"(\w+) \S+ passes", day.partition("08:00")[0]) == ["ann"], day
    for name, verdict in re.findall(r"^(\w+) \S+ stakes .*: (.*)", game, re.M):
        assert re.match("RIGHT, and wins [1-9]", verdict) or (name != "nov" and "WRONG" in verdict), game


def coins(game, name):
    return int(re.search(rf"\b{name} \S+ (\d+)", game.splitlines()[-2])[1])


def series(port, *lineups):
    """Each series has a server to itself, so that they can run side by side."""
    def play_all(ann):
        return [ann.play() for _ in range(GAMES // len(lineups))]

    with running_server(port=port):
        anns = [Ann(f"t{n}", lineup, port) for n, lineup in enumerate(lineups)]
        games = sum(side_by_side(play_all, anns), [])
    for computer in lineups[0]:
        pours = collections.Counter(re.search(rf"{computer[:3]} \S+ poured at (\w+) on day 1", game)[1] for game in games)
        assert max(pours.values()) <= GAMES / 4, pours
    return games


def strength():
    novice, expert = "nov novice", "exp expert"
    novices, experts, both = side_by_side(
        lambda arguments: series(*arguments),
        [(PORT, [novice]), (PORT + 1, [expert]), (PORT + 2, [novice, expert], [expert, novice])])
    novice_mean = statistics.mean(coins(game, "nov") for game in novices)
    expert_mean = statistics.mean(coins(game, "exp") for game in experts)
    wins = sum(coins(game, "exp") > coins(game, "nov") for game in both)
    print(f"a novice averages {novice_mean:.0f} and an expert {expert_mean:.0f}, and is ahead in {wins} of {GAMES}")
    assert 100 <= novice_mean <= 130 and expert_mean >= 150 and wins >= 134


def pace():
    experts = [f"exp{n} expert" for n in range(5)]
    with running_server():
        alone = Ann("quiet", experts)
        alone.play()
        print(f"on a quiet server, the slowest move took {alone.longest_wait:.3f} s")
        assert alone.longest_wait < 0.5

        def play_flat_out(ann):
            for _ in range(2):
                ann.play()

        def get_a_quote():
            asker.send("odds a k")
            asker.hear("That Abbey")

        asker = Ann("asker", [])
        asker.send("start")
        busy = [Ann(f"busy{n}", experts) for n in range(10)]
        with concurrent.futures.ThreadPoolExecutor() as background:
            games, slowest = background.submit(side_by_side, play_flat_out, busy), 0
            while not games.done():
                slowest = max(slowest, seconds_for(get_a_quote))
                time.sleep(0.01)
        games.result()
        print(f"beside ten towns of experts, the slowest quote took {slowest:.3f} s")
        assert slowest < 0.5


pace()
os.nice(10)  # This part fills three cores, and the scripts that run beside it are being timed.
strength()
