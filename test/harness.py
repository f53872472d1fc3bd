"""What the scripts share: the built server, and calls to it."""
import contextlib, json, os, subprocess, urllib.request
from pathlib import Path


def token_of(name):
    return f"a-long-token-for-{name}"


@contextlib.contextmanager
def running_server(**settings):
    roles = {"studio": 1, "paris": 0, "rome": 0, "tokyo": 0}
    Path("tokens.txt").write_text("".join(f"{name} {role} {token_of(name)}\n" for name, role in roles.items()))
    server = subprocess.Popen(
        os.environ["PROGRAM"], env={**os.environ, **settings}, stdout=subprocess.PIPE, stderr=open("log", "w")
    )
    try:
        server.stdout.readline()
        yield server
    finally:
        server.terminate()
        server.wait()


def call(name, method, url, body=None):
    headers = {"Authorization": f"Bearer {token_of(name)}", "Content-Type": "application/json"}
    data = json.dumps(body).encode() if isinstance(body, dict) else body
    with urllib.request.urlopen(urllib.request.Request(url, data, headers, method=method)) as reply:
        return json.loads(reply.read() or "null")


def open_transfer(**terms):
    """Returns its URL."""
    transfers = os.environ["URL"] + "/transfers"
    return transfers + "/" + call("studio", "POST", transfers, {"name": "voices.wav", **terms})["id"]
