#!/usr/bin/env python3
# Runs the built server on real sockets: a crowd watches four players build, eight more can't empty
# the cart, the sculpture survives a kill, and a copy can be put back as README.md says. The test
# runner sets PROGRAM and PORT.
import os
import socket
import subprocess
from concurrent.futures import ThreadPoolExecutor

PORT = int(os.environ["PORT"])
servers = []


def start_server():
    command = [os.environ["PROGRAM"], "--listen", f"127.0.0.1:{PORT}", "--data", "data"]
    server = subprocess.Popen(command, stdout=subprocess.PIPE, text=True)
    servers.append(server)
    assert server.stdout.readline().startswith("listening on")
    return server


def stop(server):
    server.terminate()
    assert server.wait(10) == 0


class Client:
    def __init__(self):
        self.socket = socket.create_connection(("127.0.0.1", PORT), timeout=60)
        self.lines = self.socket.makefile()
        self.notices = []
        self.read_reply()

    def read_reply(self):
        reply = []
        while not reply or reply[-1].split(" ")[0] not in ("ok", "no"):
            line = self.lines.readline()
            assert line, "the server closed the connection"
            (self.notices if line.startswith("* ") else reply).append(line.rstrip("\n"))
        return reply

    def ask(self, line):
        self.socket.sendall(f"{line}\r\n".encode())
        return self.read_reply()

    def do(self, line):
        reply = self.ask(line)
        assert reply[-1].startswith("ok"), f"{line}: {reply[-1]}"
        return reply


def build(name, piece, spot):
    player = Client()
    for line in [f"signup {name} rusty-kettle", f"pick {piece}", f"put {spot}"]:
        player.do(line)
    for _ in range(10):
        player.do(f"lift {piece}")
        player.do(f"put {spot}")


def check_crowd():
    crowd = [Client() for _ in range(200)]
    with ThreadPoolExecutor() as pool:
        list(pool.map(build, ["ann", "bo", "cy", "di"], [1, 3, 5, 10], ["c5", "g5", "g6", "b3"]))

    for visitor in crowd:
        visitor.socket.sendall(b"dance\n")
    shows = [visitor.read_reply() for visitor in crowd]
    assert len(shows[0]) == 12 * 15 + 1 and all(show == shows[0] for show in shows)

    for visitor in crowd:
        visitor.do("plan")
        assert len(visitor.notices) == 4 * 21 and visitor.notices == crowd[0].notices


def check_greed():
    players = [Client() for _ in range(8)]
    for i, player in enumerate(players):
        player.do(f"signup greedy{i} rusty-kettle")

    def grab(player):
        number = int(player.do("pick")[-1].split()[-1])
        player.do("toss")
        assert int(player.do("cart")[-1].split()[-2]) >= 3
        return number

    with ThreadPoolExecutor(len(players)) as pool:
        hauls = pool.map(lambda player: [grab(player) for _ in range(20)], players)
    assert len({number for haul in hauls for number in haul}) == 8 * 20


def check_strangers():
    assert Client().ask("why " + "e" * 10_000) == ["no that line is too long"]

    # A web page can make a browser post this.
    browser = Client()
    browser.socket.sendall(b"POST / HTTP/1.1\r\nHost: yard\r\n\r\nsignup eve rusty-kettle\n")
    try:
        assert "welcome" not in browser.lines.read()
    except ConnectionResetError:
        pass
    Client().do("signup eve rusty-kettle")


def saved_views():
    visitor = Client()
    return [visitor.do(line) for line in ["look", "plan 1", "best"]]


def make_moves(lines):
    ann = Client()
    for line in ["login ann rusty-kettle"] + lines:
        ann.do(line)
    return saved_views()


# The server is stopped, ann holds tin 1, and the game looks like `copied`.
def check_backup(copied):
    subprocess.run("cp -a data data-copy", shell=True, check=True)
    server = start_server()
    assert make_moves(["put e5"]) != copied
    stop(server)

    subprocess.run("mv data data-replaced && cp -a data-copy data", shell=True, check=True)
    server = start_server()
    assert saved_views() == copied
    confirmed = make_moves(["put c5"])
    server.kill()
    server.wait()
    start_server()
    assert saved_views() == confirmed != copied


try:
    server = start_server()
    check_crowd()
    check_greed()
    check_strangers()

    before = saved_views()
    server.kill()
    server.wait()
    server = start_server()
    assert saved_views() == before
    after = make_moves(["lift 1"])
    stop(server)

    check_backup(after)
finally:
    for server in servers:
        server.kill()
