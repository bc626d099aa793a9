#!/usr/bin/env python3
"""Floods towns on the built server with comings and goings, beside clients that read slowly."""
import contextlib
import threading
import time

from harness import UNKNOWN_COMMAND, Client, running_server

SLOW = 100_000  # bytes a second
BEHIND = "You fell too far behind. Goodbye.\n"


class Reader(Client):
    """Reads on a thread of its own, at up to `pace` bytes a second. At 0 it reads nothing."""

    def __init__(self, name=None, pace=None):
        super().__init__(receive_buffer=None if pace is None else 4096)
        self.socket.settimeout(None)
        self.heard, self.seen, self.is_closed, self.pace = bytearray(), 0, False, None
        threading.Thread(target=self.read, daemon=True).start()
        if name:
            self.send(f"join soke {name}")
            self.hear("Type start")
        self.pace = pace

    def read(self):
        with contextlib.suppress(ConnectionError):
            while chunk := self.socket.recv(1 << 16):
                self.heard += chunk
                while self.pace == 0:
                    time.sleep(0.01)
                if pace := self.pace:
                    time.sleep(len(chunk) / pace)
        self.is_closed = True

    def hear_line(self):
        deadline = time.monotonic() + 120
        while True:
            was_closed, end = self.is_closed, self.heard.find(b"\n", self.seen)
            if end >= 0:
                start, self.seen = self.seen, end + 1
                return self.heard[start:self.seen].decode()
            assert not was_closed and time.monotonic() < deadline, self.heard[-200:]
            time.sleep(0.01)

    def flood(self, lines, times):
        return self.say(*[lines] * times)


def a_slow_player_plays_on():
    ann, bo, di, cy = Reader("ann"), Reader("bo", SLOW), Reader("di"), Reader()
    ann.send("start")
    bo.hear("pour STREET\n")
    answers = cy.flood("join soke cy\nleave", 10_000)
    ann.send("pour a")
    ann.hear("pours in secret")
    di.send("leave")
    answers += cy.flood("join soke cy\nleave", 10_000)
    assert answers.count("cy joins.") == answers.count("cy leaves town.") == 20_000

    bo.send("pour b")
    news = [line for line in bo.hear("08:00").splitlines() if not line.startswith("cy ")]
    assert news[:3] == ["ann (red) pours in secret.", "di leaves town.", "bo (blue) pours in secret."]
    while b"The survey is over" not in bo.heard:
        for player in ann, bo:
            player.send("pass", ".")  # The pass is refused if they aren't due.
            player.hear(UNKNOWN_COMMAND)
    assert bo.heard.count(b" -> ") == 15
    cy.send("join soke cy")
    bo.hear("cy joins. In town: ann, bo, cy.\n")
    assert not any(client.is_closed for client in (ann, bo, cy, di))


def a_slow_reader_is_in_the_next_game():
    ann, bo = Reader("ann"), Reader("bo", SLOW)
    answers = ann.flood("hire zed\nfire zed", 20_000)
    assert answers.count("ann hires zed.") == answers.count("ann fires zed.") == 20_000
    ann.send("start")
    bo.hear("The survey begins, with ann (red), bo (blue).\n")
    bo.hear("> Choose a drain for your blue dye: pour STREET\n")


def a_deaf_client_is_dropped_only_for_news_of_games():
    """It holds nobody up either. It's put out of each game, and the computers play on."""
    deaf, noisy = Reader("deaf", pace=0), Reader("noisy")
    noisy.flood("leave\njoin soke noisynoisynoisy", 150_000)
    noisy.send("\n".join(f"hire {letter * 16}" for letter in "abcd"))
    for game in range(7):
        noisy.send(f"start\nleave\njoin soke noisy{game}")
        noisy.hear("The survey begins, with deaf (red)")
        noisy.hear("Type start to survey a new town.")
    deaf.pace = None
    assert deaf.hear(BEHIND).count("The survey is over") >= 2
    noisy.hear("deaf leaves town")


with running_server():
    a_slow_player_plays_on()
with running_server():
    a_slow_reader_is_in_the_next_game()
with running_server("--move-time", "1s"):
    a_deaf_client_is_dropped_only_for_news_of_games()
