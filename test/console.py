"""Starts the built server and talks to it, for the scripts in this folder."""
import os
import socket
import subprocess
from contextlib import contextmanager

PORT = int(os.environ["PORT"])
OPERATORS = ["rita", "abe", "olga"]
PEOPLE = ["pat", "pia"] + OPERATORS


@contextmanager
def running_server(folder="data"):
    """Gives the server's process, and kills it at the end."""
    tokens = ",".join(f"{name}:the-secret-token-of-{name}" for name in PEOPLE)
    server = subprocess.Popen(
        [os.environ["PROGRAM"], f"--listen=127.0.0.1:{PORT}", f"--data={folder}"]
        + [f"--operator={name}" for name in OPERATORS],
        env={**os.environ, "TOKENS": tokens},
        stdout=subprocess.PIPE,
    )
    try:
        assert server.stdout.readline().startswith(b"listening")
        yield server
    finally:
        server.kill()
        server.wait()


def send(name, request):
    """Sends a request on a connection of its own, and returns the lines of the reply."""
    with socket.create_connection(("127.0.0.1", PORT), timeout=120) as connection:
        connection.sendall(f"LOGIN the-secret-token-of-{name}\n{request}\nQUIT\n".encode())
        return connection.makefile().read().splitlines()[1:-1]
