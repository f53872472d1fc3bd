"""What the scripts share: the built server, calls to it, and the sample clients."""
import contextlib, functools, http.client, itertools, json, os, shutil, socket, subprocess, time
from pathlib import Path

CLIENTS = Path(__file__).parent.parent / "clients"
PIECE_SIZE = 4
PARTNERS = ["paris", "rome", "tokyo"] + [f"partner-{i}" for i in range(97)]
numbers = itertools.count()
slowest_calls = {}  # In seconds, by route.


def token_of(name):
    return f"[REDACTED]{name}"


@contextlib.contextmanager
def running_server(**settings):
    roles = {"studio": 1} | {name: 0 for name in PARTNERS}
    Path("tokens.txt").write_text("".join(f"{name} {role} {token_of(name)}\n" for name, role in roles.items()))
    server = subprocess.Popen(
        os.environ["PROGRAM"], env={**os.environ, **settings}, stdout=subprocess.PIPE, stderr=open("log", "w")
    )
    try:
        server.stdout.readline()
        yield server
    finally:
        server.terminate()
        server.wait()


class Refusal(Exception):
    """A reply with an error."""

    def __init__(self, status, body):
        super().__init__(status, body)
        self.status, self.code = status, json.loads(body)["error"]


def refusal_of(action, *args):
    """Returns the status and the error code."""
    try:
        action(*args)
    except Refusal as refusal:
        return refusal.status, refusal.code
    raise AssertionError(f"{action.__name__}{args} wasn't refused")


class Connection(http.client.HTTPConnection):
    """For many calls in a row, or one whose body is sent or read a part at a time."""

    def __init__(self):
        super().__init__("127.0.0.1", int(os.environ["PORT"]), timeout=120)

    def begin(self, name, method, path, body=None, size=None):
        """`size` is the whole body's, if this is only its start, or a list of its parts."""
        headers = {"Authorization": f"Bearer {token_of(name)}", "Content-Type": "application/json"}
        if size is not None:
            headers["Content-Length"] = size
        self.request(method, path, json.dumps(body) if isinstance(body, dict) else body, headers)

    def reply(self):
        """Its body is still to be read."""
        reply = self.getresponse()
        if reply.status >= 300:
            raise Refusal(reply.status, reply.read())
        return reply


def call(name, method, path, body=None):
    """Returns the reply's JSON."""
    began = time.monotonic()
    with contextlib.closing(Connection()) as connection:
        connection.begin(name, method, path, body)
        text = connection.reply().read()
    route = " ".join([method] + path.partition("?")[0].split("/")[1::2])
    slowest_calls[route] = max(slowest_calls.get(route, 0), round(time.monotonic() - began, 2))
    return json.loads(text or "null")


class Transfer:
    """A file on its way from the studio.

    `original` is the bytes that `send` uploads, which are random unless they're given. The sample
    clients use files instead: send.sh reads `source`, and receive.sh writes `copy_of(name)`.
    """

    def __init__(self, size, piece_size=PIECE_SIZE, recipients=("paris",), file_name=None, original=None, **terms):
        """With None for `piece_size`, the relay chooses it."""
        self.file_name = file_name or f"voices-{next(numbers)}.wav"
        self.source = Path(f"studio-{self.file_name}")
        if original is not None:
            self.original = original

        terms |= {"name": self.file_name, "size": size, "piece_size": piece_size, "recipients": recipients}
        view = call("studio", "POST", "/transfers", terms)
        self.id, self.size, self.piece_size, self.pieces = view["id"], size, view["piece_size"], view["pieces"]
        self.path = f"/transfers/{self.id}"
        self.url = os.environ["URL"] + self.path

    @functools.cached_property
    def original(self):
        """It's drawn only if it's needed, since some transfers wouldn't fit in memory."""
        return os.urandom(self.size)

    def piece(self, number):
        return self.original[number * self.piece_size : (number + 1) * self.piece_size]

    def send(self, start, end):
        with contextlib.closing(Connection()) as connection:
            for number in range(start, end):
                connection.begin("studio", "PUT", f"{self.path}/pieces/{number}", self.piece(number))
                reply = connection.reply()
                assert (reply.status, reply.read()) == (204, b"")

    def begin_upload(self, number, body):
        """Returns the connection, to send any more of the piece and to get the reply."""
        connection = Connection()
        size = min(self.piece_size, self.size - number * self.piece_size)
        connection.begin("studio", "PUT", f"{self.path}/pieces/{number}", body, size)
        return connection

    def begin_download(self, name, number, wait=0):
        """Returns the reply, of which the system buffers only a few MB until it's read."""
        connection = Connection()
        connection.connect()
        connection.sock.setsockopt(socket.SOL_SOCKET, socket.SO_RCVBUF, 1 << 18)
        connection.begin(name, "GET", f"{self.path}/pieces/{number}?wait={wait}")
        reply = connection.reply()
        assert reply.status == 200
        return reply

    def view(self, name="studio"):
        return call(name, "GET", self.path)

    def ask(self, wait=0):
        return call("studio", "POST", f"{self.path}/next?wait={wait}")

    def next_step(self, wait=0):
        return self.ask(wait)["step"]

    def acknowledge(self, name, start, end):
        return call(name, "POST", f"{self.path}/acks", {"from": start, "to": end})

    def ready(self, name):
        return call(name, "POST", f"{self.path}/ready")

    def add(self, name):
        return call("studio", "PUT", f"{self.path}/recipients/{name}")

    def drop(self, name):
        call("studio", "DELETE", f"{self.path}/recipients/{name}")

    def place_embargo(self):
        return call("studio", "PUT", f"{self.path}/embargo")

    def lift_embargo(self):
        return call("studio", "DELETE", f"{self.path}/embargo")

    def cancel(self):
        call("studio", "DELETE", self.path)

    def wait_until(self, is_reached):
        deadline = time.monotonic() + 60
        while not is_reached(self.view()):
            assert time.monotonic() < deadline, self.view()
            time.sleep(0.02)

    def wait_for(self, name, piece):
        """Returns once they need this piece, or a later one."""
        self.wait_until(lambda view: any(it["name"] == name and it["next_piece"] >= piece for it in view["recipients"]))

    def run_until(self, client, is_reached):
        self.wait_until(is_reached)
        stop(client)

    def copy_of(self, name):
        return Path(f"{name}-{self.file_name}")

    def part_of(self, name):
        return Path(f"{self.copy_of(name)}.{self.id}.part")

    def sender(self):
        return start_client("studio", ["send.sh", self.url, self.source])

    def receiver(self, name, **settings):
        return start_client(name, ["receive.sh", self.url, name, self.copy_of(name)], **settings)


def start_client(name, command, time_limit=60, **settings):
    script, *args = command
    return subprocess.Popen(
        ["timeout", str(time_limit), CLIENTS / script, *args],
        env={**os.environ, "TOKEN": token_of(name), **settings},
        stderr=subprocess.PIPE,
    )


def stop(client):
    client.terminate()
    client.communicate()  # This waits for its curl to end too.


def path_with_stand_ins(**scripts):
    """Returns a PATH on which each of these programs is a shell script, with the real one in $real.

    A script can call the relay as the studio, by `as_studio` and curl's arguments.
    """
    folder = Path(f"stand-ins-{next(numbers)}").absolute()
    folder.mkdir()
    as_studio = f'{shutil.which("curl")} -sf -H "Authorization: Bearer {token_of("studio")}" "$@"'
    for program, script in scripts.items():
        stand_in = folder / program
        stand_in.write_text(f"#!/bin/sh\nreal={shutil.which(program)}\nas_studio() {{ {as_studio}; }}\n{script}\n")
        stand_in.chmod(0o755)
    return f"{folder}:{os.environ['PATH']}"
