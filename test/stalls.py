#!/usr/bin/env python3
"""Checks that the built server wastes no time on work that would hold up every other town.

Machines differ, so each time is compared with another that's taken on the same build, unless a
rule gives its limit.
"""
import itertools

from harness import Client, running_server, seconds_for

TOWNS = 250
STREETS = "abcdefghijklmnop"
LONG_MOVES = "--move-time", "5m"


def begin(town, players, watchers=0):
    members = [Client() for _ in range(players + watchers)]
    for seat, member in enumerate(members):
        member.say(f"join {town} m{seat}")
        if seat == players - 1:
            member.say("start")
    return members


def seconds_for_a_report():
    """This has a server to itself, since one that has been busy lets newcomers in slowly."""
    with running_server(*LONG_MOVES):
        [player] = begin("yardstick", players=1)
        times = [seconds_for(lambda: player.say(*["pass"] * 20, "start")) for _ in range(9)]
        player.hang_up()
    return sorted(times)[4]


def drop(_server, clients):
    for client in clients:
        client.hang_up()


def leave(_server, clients):
    for client in clients:
        client.say("leave")
        client.hang_up()


def dismissed_for(line):
    def be_dismissed(_server, clients):
        for client in clients:
            client.send(line)
            assert client.hang_up().endswith("Goodbye.\n")

    return be_dismissed


def shut_down(server, clients):
    server.terminate()
    for client in clients:
        assert client.last_words().endswith("The server is shutting down. Goodbye.\n")
    server.wait()


def abandon_games(title, ending, players, watchers=0):
    """Nobody is left to read a final report, so this has to be far quicker than writing them."""
    limit = TOWNS * seconds_for_a_report() / 3
    with running_server(*LONG_MOVES) as server:
        clients = [member for n in range(TOWNS) for member in begin(f"t{n}", players, watchers)]
        taken = seconds_for(lambda: ending(server, clients))
    print(f"{title}, {players} playing and {watchers} watching: {taken:.2f} s of {limit:.2f} s")
    return taken < limit


def pile_up(title, routes):
    """Six players spend a game on these claims, and neither a quote nor a claim may slow down."""
    with running_server(*LONG_MOVES):
        order = begin("piled", players=6)
        quotes, claims = [], []
        for turn, route in zip(range(95), itertools.cycle(routes)):
            if turn % 24 == 0:
                order = order[1:] + order[:1] if turn else order
                for player in order:
                    player.say("pass")
            player = order[turn % 6]
            quotes.append(seconds_for(lambda: player.say("odds a k")))
            claims.append(seconds_for(lambda: player.say(f"claim {route} 1")))
        for player in order:
            player.hang_up()
    growths = [min(times[-12:]) / min(times[:12]) for times in (quotes, claims)]
    print(f"{title}: a quote takes {growths[0]:.1f} times as long, and a claim {growths[1]:.1f}")
    return max(growths) < 3


def slowest_sketch():
    """A watcher has every color's trail to try, and here only the last day's rule much out."""
    with running_server(*LONG_MOVES):
        *players, watcher = begin("sketched", players=5, watchers=1)
        for day in range(4):
            for player in players:
                player.say("pour a" if day == 3 and player is players[-1] else "pour p")
            streets = "pabefcijgdhkmlnpppp" if day == 3 else "p" * 20
            for turn, street in enumerate(streets):
                players[(day + turn) % 5].say(f"open {street}")
        watcher.say()
        taken = max(seconds_for(lambda: watcher.say("drains")) for _ in range(5))
        for member in [*players, watcher]:
            member.hang_up()
    print(f"drains, late in a full game: {taken:.3f} s")
    return taken < 0.5


ENDINGS = {
    "drop": drop,
    "leave": leave,
    "quit": dismissed_for("quit"),
    "long line": dismissed_for("x" * 300),
    "shutdown": shut_down,
}

# These rule out few networks or none, so most fit them all, and the game can't end early.
ALWAYS_RIGHT = [f"{street} {through}" for street in STREETS for through in (street, "o")]
ALWAYS_WRONG = [f"o {street}" for street in STREETS if street != "o"]
PILES = {
    "repeats": ["a o"],
    "always right": ALWAYS_RIGHT,
    "always wrong": ALWAYS_WRONG,
    "mixed": ALWAYS_RIGHT + ALWAYS_WRONG + [f"k {corner}" for corner in "admp"],
}

results = [abandon_games(*ending, players) for ending in ENDINGS.items() for players in (1, 2)]
results.append(abandon_games("shutdown", shut_down, players=1, watchers=1))
results += [pile_up(*pile) for pile in PILES.items()]
results.append(slowest_sketch())
assert all(results)
