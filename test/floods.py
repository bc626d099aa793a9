#!/usr/bin/env python3
"""Floods towns on the built server with comings and goings, beside clients that read slowly."""
import contextlib
import os
import socket
import subprocess
import threading
import time

PORT = int(os.environ["PORT"])
SLOW = 100_000  # bytes a second
BEHIND = "You fell too far behind. Goodbye.\n"


class Client:
    """Reads on a thread of its own, at up to `pace` bytes a second. At 0 it reads nothing."""

    def __init__(self, name=None, pace=None):
        self.socket, self.pace = socket.socket(), None
        self.heard, self.seen, self.is_closed = bytearray(), 0, False
        if pace is not None:
            self.socket.setsockopt(socket.SOL_SOCKET, socket.SO_RCVBUF, 4096)
        self.socket.connect(("127.0.0.1", PORT))
        threading.Thread(target=self.read, daemon=True).start()
        if name:
            self.say(f"join soke {name}")
            self.hear("Type start")
        self.pace = pace

    def read(self):
        with contextlib.suppress(ConnectionError):
            while chunk := self.socket.recv(1 << 16):
                self.heard += chunk
                while self.pace == 0:
                    time.sleep(0.01)
                if pace := self.pace:
                    time.sleep(len(chunk) / pace)
        self.is_closed = True

    def say(self, line):
        self.socket.sendall(f"{line}\n".encode())

    def hear(self, words):
        """Returns what has arrived since the last call, up to the end of these words."""
        deadline = time.monotonic() + 120
        while True:
            was_closed, at = self.is_closed, self.heard.find(words.encode(), self.seen)
            if at >= 0:
                start, self.seen = self.seen, at + len(words)
                return self.heard[start:self.seen].decode()
            assert not was_closed and time.monotonic() < deadline, (words, self.heard[-200:])
            time.sleep(0.01)

    def catch_up(self):
        self.say(".")
        return self.hear("Type help for a list.\n")

    def flood(self, lines, times):
        self.say("\n".join([lines] * times))
        return self.catch_up()


@contextlib.contextmanager
def running_server(move_time="2m"):
    command = [os.environ["PROGRAM"], "--listen", f"127.0.0.1:{PORT}", "--move-time", move_time]
    with subprocess.Popen(command, stdout=subprocess.PIPE) as server:
        try:
            assert server.stdout.readline().startswith(b"listening")
            yield
        finally:
            server.terminate()
    assert server.returncode == 0


def a_slow_player_plays_on():
    ann, bo, di, cy = Client("ann"), Client("bo", SLOW), Client("di"), Client()
    ann.say("start")
    bo.hear("pour STREET\n")
    answers = cy.flood("join soke cy\nleave", 10_000)
    ann.say("pour a")
    ann.hear("pours in secret")
    di.say("leave")
    answers += cy.flood("join soke cy\nleave", 10_000)
    assert answers.count("cy joins.") == answers.count("cy leaves town.") == 20_000

    bo.say("pour b")
    news = [line for line in bo.hear("08:00").splitlines() if not line.startswith("cy ")]
    assert news[:3] == ["ann (red) pours in secret.", "di leaves town.", "bo (blue) pours in secret."]
    while b"The survey is over" not in bo.heard:
        for player in ann, bo:
            player.say("pass")
            player.catch_up()
    assert bo.heard.count(b" -> ") == 15
    cy.say("join soke cy")
    bo.hear("cy joins. In town: ann, bo, cy.\n")
    assert not any(client.is_closed for client in (ann, bo, cy, di))


def a_slow_reader_is_in_the_next_game():
    ann, bo = Client("ann"), Client("bo", SLOW)
    answers = ann.flood("hire zed\nfire zed", 20_000)
    assert answers.count("ann hires zed.") == answers.count("ann fires zed.") == 20_000
    ann.say("start")
    bo.hear("The survey begins, with ann (red), bo (blue).\n")
    bo.hear("> Choose a drain for your blue dye: pour STREET\n")


def a_deaf_client_is_dropped_only_for_news_of_games():
    """It holds nobody up either. It's put out of each game, and the computers play on."""
    deaf, noisy = Client("deaf", pace=0), Client("noisy")
    noisy.flood("leave\njoin soke noisynoisynoisy", 150_000)
    noisy.say("\n".join(f"hire {letter * 16}" for letter in "abcd"))
    for game in range(7):
        noisy.say(f"start\nleave\njoin soke noisy{game}")
        noisy.hear("The survey begins, with deaf (red)")
        noisy.hear("Type start to survey a new town.")
    deaf.pace = None
    assert deaf.hear(BEHIND).count("The survey is over") >= 2
    noisy.hear("deaf leaves town")


with running_server():
    a_slow_player_plays_on()
with running_server():
    a_slow_reader_is_in_the_next_game()
with running_server(move_time="1s"):
    a_deaf_client_is_dropped_only_for_news_of_games()
