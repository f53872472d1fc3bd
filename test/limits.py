#!/usr/bin/env python3
"""Runs the largest inputs that the limits allow through the built server.

Only 20 recipients scatter their acknowledgments, unless it's run with --full, which takes longer.
"""
import http.client, json, os, subprocess, sys, threading, time
from concurrent.futures import ThreadPoolExecutor

NAMES = [f"partner-{i}" for i in range(100)]
SCATTERERS = NAMES if "--full" in sys.argv else NAMES[:20]
local = threading.local()
slowest = {}


def request(name, method, path, body=None, headers={}, is_refused=False):
    if not hasattr(local, "connection"):
        local.connection = http.client.HTTPConnection("127.0.0.1", int(os.environ["PORT"]), timeout=120)
    local.connection.request(method, path, body, {"Authorization": f"Bearer [REDACTED]{name}", **headers})
    reply = local.connection.getresponse()
    assert reply.status == 409 if is_refused else reply.status < 300, (method, path, reply.status, reply.read())
    return reply


def call(name, method, path, /, **fields):
    began = time.monotonic()
    body = json.dumps(fields).encode() if fields else None
    text = request(name, method, path, body, {"Content-Type": "application/json"}).read()
    route = " ".join([method] + path.split("/")[1::2])
    slowest[route] = max(slowest.get(route, 0), round(time.monotonic() - began, 2))
    return json.loads(text or "null")


def refusal_to_add(path, name):
    return json.load(request("studio", "PUT", f"{path}/recipients/{name}", is_refused=True))["error"]


def open_transfer(**fields):
    return "/transfers/" + call("studio", "POST", "/transfers", name="voices.wav", **fields)["id"]


def largest_piece():
    path = open_transfer(size=10_000 << 30, recipients=NAMES[:1])
    block = os.urandom(1 << 20)
    request("studio", "PUT", f"{path}/pieces/0", [block] * 1024, {"Content-Length": 1 << 30}).read()
    call("studio", "PUT", f"{path}/embargo")
    assert json.load(request(NAMES[0], "GET", f"{path}/pieces/0", is_refused=True))["error"] == "embargoed"
    call("studio", "DELETE", f"{path}/embargo")
    reply = request(NAMES[0], "GET", f"{path}/pieces/0")
    for _ in range(1024):
        assert reply.read(len(block)) == block
    assert reply.read() == b""
    call("studio", "DELETE", path)


def most_pieces():
    def fill(_):
        path = open_transfer(size=10_000, piece_size=1, recipients=NAMES[:1])
        for piece in range(10_000):
            request("studio", "PUT", f"{path}/pieces/{piece}", b"a").read()
        return path

    with ThreadPoolExecutor(3) as pool:
        read, canceled, left = pool.map(fill, range(3))
    assert call("studio", "PUT", f"{read}/embargo")["embargoed"]
    assert not call("studio", "DELETE", f"{read}/embargo")["embargoed"]
    assert call(NAMES[0], "POST", f"{read}/acks", **{"from": 0, "to": 10_000})["complete"]
    assert call("studio", "PUT", f"{read}/recipients/{NAMES[1]}")["pass"] == 2

    call("studio", "PUT", f"{left}/recipients/{NAMES[1]}")
    assert call(NAMES[1], "POST", f"{left}/acks", **{"from": 0, "to": 10_000})["held_from"] == 0
    call("studio", "DELETE", f"{left}/recipients/{NAMES[0]}")
    assert call("studio", "GET", left)["complete"]
    for path in read, canceled, left:
        call("studio", "DELETE", path)


def most_transfers_and_recipients():
    complete = open_transfer(size=1, recipients=NAMES[:1])
    request("studio", "PUT", f"{complete}/pieces/0", b"a").read()
    call(NAMES[0], "POST", f"{complete}/acks", **{"from": 0, "to": 1})
    paths = [open_transfer(size=400, piece_size=200, recipients=NAMES) for _ in range(100)]
    request("studio", "PUT", f"{paths[0]}/pieces/0", b"a" * 200).read()

    def scatter(name):
        for byte in range(0, 200, 2):
            call(name, "POST", f"{paths[0]}/acks", **{"from": byte, "to": byte + 1})

    with ThreadPoolExecutor(8) as pool:
        list(pool.map(scatter, SCATTERERS))
    shown = call("studio", "GET", "/transfers")["transfers"][1]
    assert sum(len(person["acknowledged"]) for person in shown["recipients"]) == 100 * len(SCATTERERS)

    for method in "PUT", "DELETE":
        for path in paths:
            assert call("studio", method, f"{path}/embargo")["embargoed"] == (method == "PUT")

    assert refusal_to_add(paths[0], "studio") == "too_many_recipients"
    assert refusal_to_add(complete, "studio") == "too_many_transfers"
    call("studio", "DELETE", f"{paths[0]}/recipients/{NAMES[0]}")
    assert call("studio", "PUT", f"{paths[0]}/recipients/{NAMES[0]}")["recipients"][99]["name"] == NAMES[0]
    call("studio", "DELETE", paths.pop())
    assert not call("studio", "PUT", f"{complete}/recipients/studio")["complete"]

    for path in reversed(paths):
        assert len(call(NAMES[-1], "POST", f"{path}/ready")["recipients"]) == 100
        assert call("studio", "POST", f"{path}/next")["step"] == "send"
        call("studio", "DELETE", path)


with open("tokens.txt", "w") as tokens:
    tokens.writelines(f"{name} 1 [REDACTED]{name}\n" for name in ["studio"] + NAMES)
server = subprocess.Popen(
    os.environ["PROGRAM"], env={**os.environ, "DISK": "1GiB"}, stdout=subprocess.PIPE, stderr=open("log", "w")
)
try:
    server.stdout.readline()
    for check in largest_piece, most_pieces, most_transfers_and_recipients:
        began = time.monotonic()
        check()
        local.connection.close()  # The server may close one that's left idle.
        print(f"{check.__name__}: {time.monotonic() - began:.0f} s, slowest calls: {slowest}")
        slowest.clear()
finally:
    server.terminate()
    server.wait()
