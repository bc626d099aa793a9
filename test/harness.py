"""Runs the built server and talks to it, for the scripts beside this file."""
import concurrent.futures
import contextlib
import os
import socket
import subprocess
import time

PORT = int(os.environ["PORT"])
UNKNOWN_COMMAND = "! I don't know that command. Type help for a list.\n"


@contextlib.contextmanager
def running_server(*options, port=PORT):
    """Gives the server's process, and checks that it stops cleanly."""
    command = [os.environ["PROGRAM"], "--listen", f"127.0.0.1:{port}", *options]
    with subprocess.Popen(command, stdout=subprocess.PIPE) as server:
        try:
            assert server.stdout.readline().startswith(b"listening")
            yield server
        finally:
            server.terminate()
    assert server.returncode == 0


class Client:
    def __init__(self, port=PORT, receive_buffer=None):
        self.socket = socket.socket()
        self.socket.settimeout(60)
        self.socket.setsockopt(socket.IPPROTO_TCP, socket.TCP_NODELAY, 1)
        if receive_buffer:
            self.socket.setsockopt(socket.SOL_SOCKET, socket.SO_RCVBUF, receive_buffer)
        self.socket.connect(("127.0.0.1", port))
        self.lines = self.socket.makefile()

    def send(self, *lines):
        self.socket.sendall("".join(f"{line}\n" for line in lines).encode())

    def hear_line(self):
        line = self.lines.readline()
        assert line, "the server hung up"
        return line

    def hear(self, words):
        """Returns the lines that arrive, up to the first that has these words."""
        deadline, heard = time.monotonic() + 120, [self.hear_line()]
        while words not in heard[-1]:
            assert time.monotonic() < deadline, (words, heard[-3:])
            heard.append(self.hear_line())
        return "".join(heard)

    def say(self, *lines):
        """Sends lines that mustn't be refused, and returns all that has arrived with their answers.

        It knows that they're answered by the complaint about one more line, which isn't a command.
        """
        self.send(*lines, ".")
        heard = []
        while (line := self.hear_line()) != UNKNOWN_COMMAND:
            assert not line.startswith("!"), (lines[:3], line)
            heard.append(line)
        return "".join(heard)

    def hang_up(self):
        """Returns the server's last words, once it has closed its end too."""
        self.socket.shutdown(socket.SHUT_WR)
        return self.last_words()

    def last_words(self):
        with self.socket, self.lines:
            return self.lines.read()


def seconds_for(work):
    began = time.monotonic()
    work()
    return time.monotonic() - began


def side_by_side(work, items):
    """Returns work(item) for each item, with a thread for each."""
    with concurrent.futures.ThreadPoolExecutor(len(items)) as threads:
        return list(threads.map(work, items))
