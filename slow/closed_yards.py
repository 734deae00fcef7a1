#!/usr/bin/env python3
# Runs the built server in 64 MB, where 8,000 players each make 100 moves in a yard and close it.
# This takes about eight minutes, so the test runner leaves it out:
#
#     stet build && slow/closed_yards.py tmp/main
import os
import socket
import subprocess
import sys
import tempfile
import time
from concurrent.futures import ThreadPoolExecutor


def talk(port, player, lines):
    # An address only gets 60 sign-ups an hour.
    address = (f"127.0.1.{player % 200 + 1}", 0)
    with socket.create_connection(("127.0.0.1", port), 120, address) as client:
        client.sendall("".join(f"{line}\n" for line in lines + ["quit"]).encode())
        replies = [line for line in client.makefile() if line.startswith(("ok", "no"))]

    refusals = {reply for reply in replies if reply.startswith("no")}
    assert not refusals and len(replies) == len(lines) + 2, f"p{player}: {refusals}"


def host_yards(port, players):
    def host(player):
        talk(port, player, [f"signup p{player} rusty-kettle"] + ["open disco"] * 100 + ["close"])

    with ThreadPoolExecutor(16) as pool:
        list(pool.map(host, players))


with tempfile.TemporaryDirectory() as folder:
    command = [sys.argv[1], "--listen", "127.0.0.1:0", "--data", f"{folder}/data"]
    settings = {**os.environ, "STET_MEMORY": "64M"}
    server = subprocess.Popen(command, stdout=subprocess.PIPE, text=True, env=settings)
    try:
        port = int(server.stdout.readline().rpartition(":")[2])
        host_yards(port, range(4_000))
        time.sleep(5 * 60)
        host_yards(port, range(4_000, 8_000))
        talk(port, 0, ["login p0 rusty-kettle"])
    finally:
        server.kill()
