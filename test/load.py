#!/usr/bin/env python3
"""Runs the built server with many full towns at once."""
import os
import random

from harness import Client, running_server, seconds_for, side_by_side

TOWNS = int(os.environ.get("TOWNS", 100))
STREETS = "abcdefghijklmnop"


def open_every_turn(player):
    """This makes the longest notes, and the most evidence to sort out."""
    links = 0
    while not (line := player.hear_line()).endswith("survey a new town.\n"):
        assert not line.startswith("!"), line
        links += " -> " in line
        if line.startswith("> Choose"):
            player.send(f"pour {random.choice(STREETS)}")
        elif line.startswith("> Your turn"):
            player.send("notes", "odds a k", f"open {random.choice(STREETS)}")
    assert links == 15
    player.hang_up()


def gather(town):
    players = [Client() for _ in range(6)]
    for number, player in enumerate(players):
        player.send(f"join {town} {str(number) * 16}")
        player.hear("Type start")
    return players


def full_game(town):
    players = gather(town)
    players[0].send("start")
    side_by_side(open_every_turn, players)


with running_server():
    taken = seconds_for(lambda: side_by_side(full_game, [f"t{n}" for n in range(TOWNS)]))
print(f"{TOWNS} full games: {taken:.1f} s")
assert taken < 240
