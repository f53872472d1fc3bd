"""What the scripts share: the built server, calls to it, and the sample clients."""
import contextlib, itertools, json, os, subprocess, time, urllib.request
from pathlib import Path

CLIENTS = Path(__file__).parent.parent / "clients"
PIECE_SIZE = 4
PARTNERS = ["paris", "rome", "tokyo"] + [f"partner-{i}" for i in range(97)]
numbers = itertools.count()


def token_of(name):
    return f"a-long-token-for-{name}"


@contextlib.contextmanager
def running_server(**settings):
    roles = {"studio": 1} | {name: 0 for name in PARTNERS}
    Path("tokens.txt").write_text("".join(f"{name} {role} {token_of(name)}\n" for name, role in roles.items()))
    server = subprocess.Popen(
        os.environ["PROGRAM"], env={**os.environ, **settings}, stdout=subprocess.PIPE, stderr=open("log", "w")
    )
    try:
        server.stdout.readline()
        yield server
    finally:
        server.terminate()
        server.wait()


def call(name, method, url, body=None):
    headers = {"Authorization": f"Bearer {token_of(name)}", "Content-Type": "application/json"}
    data = json.dumps(body).encode() if isinstance(body, dict) else body
    with urllib.request.urlopen(urllib.request.Request(url, data, headers, method=method)) as reply:
        return json.loads(reply.read() or "null")


def open_transfer(**terms):
    """Returns its URL."""
    transfers = os.environ["URL"] + "/transfers"
    return transfers + "/" + call("studio", "POST", transfers, {"name": "voices.wav", **terms})["id"]


class Transfer:
    """Random bytes on their way from the studio. `file` is a path for a client to use."""

    def __init__(self, size, piece_size=PIECE_SIZE, recipients=("paris",), **terms):
        self.original = os.urandom(size)
        self.url = open_transfer(size=size, piece_size=piece_size, recipients=recipients, **terms)
        self.piece_size = piece_size
        self.pieces = -(-size // piece_size)
        self.file = Path(f"voices-{next(numbers)}.wav")

    def send(self, start, end):
        for piece in range(start, end):
            contents = self.original[piece * self.piece_size :][: self.piece_size]
            call("studio", "PUT", f"{self.url}/pieces/{piece}", contents)

    def view(self):
        return call("studio", "GET", self.url)

    def next_step(self):
        return call("studio", "POST", self.url + "/next")["step"]

    def wait_until(self, is_reached):
        deadline = time.monotonic() + 60
        while not is_reached(self.view()):
            assert time.monotonic() < deadline, self.view()
            time.sleep(0.02)

    def run_until(self, client, is_reached):
        self.wait_until(is_reached)
        client.terminate()
        client.communicate()

    def wait_for_paris(self, piece):
        self.wait_until(lambda view: view["recipients"][0]["next_piece"] >= piece)

    def client(self, name, script, *args, **settings):
        return subprocess.Popen(
            ["timeout", "60", CLIENTS / script, self.url, *args],
            env={**os.environ, "TOKEN": token_of(name), **settings},
            stderr=subprocess.PIPE,
        )

    def receiver(self):
        return self.client("paris", "receive.sh", "paris", self.file)

    def receiver_for(self, name, **settings):
        """Its file is NAME.wav."""
        return self.client(name, "receive.sh", name, f"{name}.wav", **settings)

    def sender(self):
        return self.client("studio", "send.sh", self.file)
