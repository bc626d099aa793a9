#!/usr/bin/env python3
"""Plays whole games on the built server, and audits all that it said against the final reveal.

The referee knows only the published rules. It lists the networks for itself, and holds a set of
them as one big integer with a bit for each.
"""
import itertools
import random
import re

from harness import Client, running_server

STREETS = "ABCDEFGHIJKLMNOP"
OUTFALL = "O"
COLORS = ["red", "blue", "green", "yellow", "purple", "orange"]


def neighbors(street):
    row, column = divmod(STREETS.index(street), 4)
    return [s for i, s in enumerate(STREETS) if abs(i // 4 - row) + abs(i % 4 - column) == 1]


def all_networks(paths, exits):
    """Grows trees from the outfall. `paths` has each joined street's way down to it."""
    if len(paths) == len(STREETS):
        yield paths
    for at, (street, into) in enumerate(exits):
        grown = {**paths, street: street + paths[into]}
        later = [pipe for pipe in exits[at + 1:] if pipe[0] != street]
        yield from all_networks(grown, later + [(s, street) for s in AROUND[street] if s not in grown])


def networks_where(tests):
    return int("".join("1" if test else "0" for test in tests), 2)


def size(networks):
    return bin(networks).count("1")


AROUND = {street: neighbors(street) for street in STREETS}
NETWORKS = list(all_networks({OUTFALL: OUTFALL}, [(s, OUTFALL) for s in AROUND[OUTFALL]]))
EVERY_NETWORK = (1 << len(NETWORKS)) - 1
HAVE_ROUTE = {(a, b): networks_where(b in n[a] for n in NETWORKS) for a in STREETS for b in STREETS}
HAVE_LINK = {(a, b): networks_where(n[a][1:2] == b for n in NETWORKS) for a in STREETS for b in AROUND[a]}


def narrow(networks, route, is_true):
    return networks & HAVE_ROUTE[route] if is_true else networks & ~HAVE_ROUTE[route]


def prize(public, route, stake):
    in_favor, against = size(narrow(public, route, True)), size(narrow(public, route, False))
    return min(5 * stake, stake * against // in_favor)


def arrows(picture):
    """Reads the links from the ten lines of a picture of the drains."""
    lines, links = [line.ljust(50) for line in picture], set()
    for at, street in enumerate(STREETS):
        top, left = at // 4 * 3, 2 + at % 4 * 12
        cell, below = lines[top][left:left + 12], "".join(line[left + 1] for line in lines[top + 1:top + 3])
        assert cell[0] == street and below in ("", "  ", "|v", "^|"), picture
        if "-" in cell:
            links.add((street, STREETS[at + 1]) if ">" in cell else (STREETS[at + 1], street))
        if "|" in below:
            links.add((street, STREETS[at + 4]) if "v" in below else (STREETS[at + 4], street))
    return links


class Player(Client):
    """Pours at random, opens where its dye would tell it most, and claims what it's sure of."""

    def __init__(self, town, color):
        super().__init__()
        self.color, self.pours = color, {}
        self.say(f"join {town} {color}")

    def ask_for_drains(self, game):
        """Checks that the arrows are just those that this player could prove, and returns them."""
        *picture, count = self.say("drains").splitlines()[-11:]
        known = game.public
        for day, color in itertools.product(range(1, 5), game.purses):
            explained = 0
            for source in self.pours.get(day, STREETS) if color == self.color else STREETS:
                fitting = known
                for street, colors in (each[1:] for each in game.openings if each[0] == day):
                    fitting = narrow(fitting, (source, street), color in colors)
                explained |= fitting
            known = explained
        links = {link for link, networks in HAVE_LINK.items() if not known & ~networks}
        assert arrows(picture) == links, (self.color, picture, links)
        assert count == f"Proved so far: {len(links)} of 15 links.", count
        return links

    def choose(self, game):
        if game.hour == "dawn":
            self.pours[game.day] = random.choice("ABCDEFGHILM")
            return f"pour {self.pours[game.day]}"

        known = game.public
        for day, street, colors in game.openings:
            known = narrow(known, (self.pours[day], street), self.color in colors)
        sure = [route for route in HAVE_ROUTE if not narrow(known, route, False)]
        best = max(sure, key=lambda route: prize(game.public, route, 10))
        purse = game.purses[self.color]

        def lopsidedness(street):
            return abs(2 * size(narrow(known, (self.pours[game.day], street), True)) - size(known))

        street = min((s for s in STREETS if game.fee(s) == game.fee(OUTFALL)), key=lopsidedness)
        can_learn = purse >= game.fee(street) and lopsidedness(street) < size(known)
        if purse and prize(game.public, best, 10) >= (10 if can_learn else 1):
            return f"claim {best[0]} {best[1]} {min(purse, 10)}"
        return f"open {street}" if can_learn else "pass"


class Guesser(Player):
    """Ignores the dye, and opens or claims at random. It favors the Outfall, which others shun."""

    def choose(self, game):
        if game.hour == "dawn":
            return super().choose(game)
        purse, (street, other) = game.purses[self.color], random.sample(STREETS, 2)
        if random.random() < 0.2:
            street, other = random.choice([(OUTFALL, other), (street, OUTFALL)])
        if purse >= game.fee(street) and random.random() < 0.5:
            return f"open {street}"
        return f"claim {street} {other} {random.randint(1, min(purse, 10))}" if purse else "pass"


class LastPasser(Guesser):
    """Passes on its last turn, so that the report has nothing to go by that `drains` didn't."""

    def choose(self, game):
        return "pass" if (game.day, game.hour) == (4, "17:00") else super().choose(game)


class Game:
    """What's been announced so far. Fees and prizes are checked as they're heard."""

    def __init__(self, colors, introduction):
        self.busy = re.findall(r"([A-P])[a-z]+\*", introduction)
        self.purses = dict.fromkeys(colors, 0)
        self.public, self.openings, self.verdicts = EVERY_NETWORK, [], []
        self.sketches = []  # the arrows in each answer to `drains`
        self.hear(introduction)

    def fee(self, street):
        return 5 if street in self.busy and self.hour in ("08:00", "17:00") else 1

    def hear(self, news):
        for line in news.splitlines():
            if found := re.match(r"== Day (\d) of 4, (dawn|\d\d:00)", line):
                self.day, self.hour = int(found[1]), found[2]
                if self.hour == "dawn":
                    self.purses = {color: coins + 20 for color, coins in self.purses.items()}
            elif found := re.match(r"(\w+) \S+ pays (\d+) to open (.)\w+: (.*)\.", line):
                assert int(found[2]) == self.fee(found[3]), line
                self.purses[found[1]] -= int(found[2])
                self.openings.append((self.day, found[3], found[4].lower().split(" + ")))
            elif found := re.match(r"(\w+) \S+ stakes (\d+) that (.)\w+ drains through (.)", line):
                stake, route, is_true = int(found[2]), (found[3], found[4]), "RIGHT" in line
                self.purses[found[1]] += prize(self.public, route, stake) if is_true else -stake
                self.public = narrow(self.public, route, is_true)
                self.verdicts.append((route, is_true))
            elif line.startswith("Coins:"):
                shown = {color: int(coins) for color, coins in re.findall(r"\((\w+)\) (\d+)", line)}
                assert shown == self.purses, (line, self.purses)


def audit(game, players, ending):
    links = re.findall(r"^  (.)\w+ +-> (.)\w+ +(.*)", ending, re.M)
    pipes = {street: into for street, into, _ in links}
    [real] = [n for n in NETWORKS if all(n[street][1] == into for street, into in pipes.items())]
    assert len(links) == 15
    assert all((through in real[street]) == is_true for (street, through), is_true in game.verdicts)
    for day, street, colors in game.openings:
        expected = [player.color for player in players if street in real[player.pours[day]]]
        assert colors == (expected or ["clear water"]), (day, street, colors)

    clues = {}
    for number, text in re.findall(r"^ +(\d+)\. (.*)", ending, re.M):
        clue = tuple(re.findall(r" ([A-P])[a-z]+", text)), not re.search("didn't|wrong", text)
        (street, through), is_true = clues[number] = clue
        if dye := re.match(r"Day (\d): (\w+) dye", text):
            assert players[COLORS.index(dye[2])].pours[int(dye[1])] == street, text
            assert any(each[:2] == (int(dye[1]), through) for each in game.openings), text
        else:
            assert clue in game.verdicts and HAVE_ROUTE[street, through] != EVERY_NETWORK, text
        assert (through in real[street]) == is_true, text

    dyes = [((player.pours[day], street), player.color in colors)
            for day, street, colors in game.openings for player in players]
    possible = game.public
    for dye in dyes:
        possible = narrow(possible, *dye)
    traces = dyes + [(route, is_true) for route, is_true in game.verdicts if HAVE_ROUTE[route] != EVERY_NETWORK]

    for street, into, support in links:
        cited = [clues[number] for number in re.findall(r"\d+", support.partition("clue")[2])]
        alternatives = networks_where(n[street][1] != into for n in NETWORKS)
        if support.startswith("proved"):
            for route, is_true in cited:
                assert HAVE_ROUTE[route] != EVERY_NETWORK, (street, support)
                alternatives = narrow(alternatives, route, is_true)
            assert not alternatives, (street, support)
        else:
            percent = 100 * size(possible & ~alternatives) // size(possible)
            assert support.startswith(f"{percent or 'under 1'}% likely"), (street, support, percent)
            crossed = {((start, end), True) for (start, end), is_true in traces
                       if is_true and street in real[start].partition(end)[0]}
            assert sorted(cited) == sorted(crossed), (street, support, crossed)
            assert ("nothing was traced" in support) == (not crossed), (street, support)

    proved = {(street, into) for street, into, support in links if support.startswith("proved")}
    drawn = arrows(ending.partition("The drains ran like this:\n\n")[2].splitlines()[:10])
    assert all(sketch <= proved <= drawn for sketch in game.sketches), (game.sketches, proved)
    if len(players) == 1 and game.last_move == "pass":
        assert game.sketches[-1] == proved, (game.sketches[-1], proved)

    richest = [color for color, coins in game.purses.items() if coins == max(game.purses.values())]
    assert re.findall(r"\((\w+)\)", ending.splitlines()[-1]) == richest


def play(town, kinds):
    players = [kind(town, color) for kind, color in zip(kinds, COLORS)]
    transcript = players[0].say("start")
    game = Game(COLORS[:len(players)], transcript)
    try:
        while "The survey is over" not in transcript:
            waiting = players[0].say("map").splitlines()[-1]
            mover = players[0 if waiting[0] == ">" else COLORS.index(waiting.split()[2])]
            game.sketches.append(mover.ask_for_drains(game))
            game.last_move = mover.choose(game)
            reply = mover.say(game.last_move)
            news = reply if mover is players[0] else players[0].say("")
            transcript += news
            game.hear(news)
        audit(game, players, transcript[transcript.index("The survey is over"):])
    except Exception:
        print(transcript)
        raise
    for player in players:
        player.hang_up()
    return game, transcript


def main():
    assert len(NETWORKS) == 100_352
    with running_server():
        for count in (1, 2, 3, 6):
            play(f"town{count}", ([Player, Guesser] * 3)[:count])
        for n in range(5):
            play(f"alone{n}", [LastPasser])


if __name__ == "__main__":
    main()
