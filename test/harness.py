# What the scripts share: starting the built server, talking to it, and the shapes of item that they
# file. The test runner sets PROGRAM and PORT.
import hmac, itertools, os, random, socket, subprocess, time

ADDRESS = ("127.0.0.1", int(os.environ["PORT"]))
CLIENT = os.path.join(os.path.dirname(__file__), "..", "client.py")
DESK_KEY, PUBLISHER_KEY = "the desk's secret key", "the publishers' secret key"
PAST, NOON, END = "2020-01-01T00:00:00Z", "2099-03-01T12:00:00.000Z", "9999-12-31T23:59:59.999999Z"

MAX_DATAGRAM, SIGNATURE_SIZE, TAG_SIZE = 65507, 64, 8
MAX_REQUEST = MAX_DATAGRAM - SIGNATURE_SIZE - TAG_SIZE - 2

# Numbers for instructions that have to be newer than those that a script spells out.
numbers = itertools.count(1_000_000)
tags = itertools.count()

# To draw the same cases again, set SEED.
seed = int(os.environ.get("SEED", random.randrange(1_000_000)))
draw = random.Random(seed)
print(f"SEED={seed}")


class Server:
    """Runs in a `with` block, and is killed as that ends."""

    def __init__(self, log=None, **settings):
        command = [os.environ["PROGRAM"], "--listen", "%s:%d" % ADDRESS, "--data", "data", "--regions", "uk,us,jp"]
        settings = {**os.environ, "DESK_KEY": DESK_KEY, "PUBLISHER_KEY": PUBLISHER_KEY, **settings}
        self.process = subprocess.Popen(command, env=settings, stdout=subprocess.PIPE, stderr=log)
        assert self.process.stdout.readline() == b"ready\n"

    def __enter__(self):
        return self

    def __exit__(self, *_):
        self.process.kill()
        self.process.wait()


def run_steps(*steps):
    for step in steps:
        began = time.monotonic()
        step()
        print(f"{step.__name__}: {time.monotonic() - began:.2f} s", flush=True)


# ## Datagrams


def sign(key, message):
    return hmac.digest(key.encode(), message.encode(), "sha256").hex()


class Request:
    """A signed request. ASK and RUN get the publishers' key, and the others get the desk's."""

    def __init__(self, text, tag=None):
        self.key = PUBLISHER_KEY if text.startswith(("ASK", "RUN")) else DESK_KEY
        self.tag = tag or str(next(tags)).zfill(TAG_SIZE)
        self.signature = sign(self.key, f"{self.tag} {text}")
        self.datagram = f"{self.signature} {self.tag} {text}".encode()


def connect():
    """A socket may get the port of one that another script has given up on. Since it's connected,
    that script's server can't reach it with a late reply."""
    client = socket.socket(socket.AF_INET, socket.SOCK_DGRAM)
    client.settimeout(20)
    client.connect(ADDRESS)
    return client


def receive(client, waiting):
    """Reads a reply and checks its signature. Returns its tag and text, or None if it's a late reply
    to a request that isn't in `waiting`, which has them by their tags."""
    signature, tag, text = client.recv(MAX_DATAGRAM).decode().split(" ", 2)
    if tag not in waiting:
        return None
    request = waiting[tag]
    assert signature == sign(request.key, f"{request.signature} {tag} {text}"), f"{text[:200]!r} is badly signed"
    return tag, text[:-1]


def exchange(requests):
    """Sends the requests at once, and returns their replies in the same order."""
    waiting, replies = {request.tag: request for request in requests}, {}
    with connect() as client:
        for request in requests:
            client.send(request.datagram)
        while len(replies) < len(requests):
            if reply := receive(client, waiting):
                tag, text = reply
                replies[tag] = text
    return [replies[request.tag] for request in requests]


# ## Requests


def send(request, tag=None):
    return exchange([Request(request, tag)])[0]


def expect(request, expected, within=20):
    """Checks the server's reply, and returns how many seconds it took."""
    began = time.monotonic()
    reply = send(request)
    seconds = time.monotonic() - began
    assert reply == expected and seconds < within, f"{request[:80]!r} gave {reply[:200]!r} in {seconds:.2f} s"
    return seconds


def instruct(lines, pad=False):
    """Sends the lines in as few datagrams as they fit in. With `pad`, each is as long as can be."""
    save = lambda request: expect(request.ljust(MAX_REQUEST) if pad else request, "SAVED")
    request = "DESK"
    for line in lines:
        if len(request) + 1 + len(line) > MAX_REQUEST:
            save(request)
            request = "DESK"
        request += "\n" + line
    save(request)


def record(runs):
    """Sends a RUN of each, a hundred at a time, and expects them all to be cleared."""
    for at in range(0, len(runs), 100):
        batch = runs[at : at + 100]
        for run, reply in zip(batch, exchange([Request(f"RUN {run}") for run in batch])):
            assert reply == f"CLEAR {run.split()[0]}", f"RUN {run[:80]} gave {reply[:200]!r}"


def pages(subject, tag=None):
    """Returns the lines of each page of a RECALL."""
    found, after = [], ""
    while True:
        heading, *lines = send(f"RECALL {subject}{after}", tag).split("\n")
        found.append(lines)
        if heading == "RUNS":
            return found
        assert heading == "RUNS MORE", heading
        after = " AFTER " + " ".join(lines[-1].split()[:3])


def recalled(subject):
    """Returns the lines of all the pages together."""
    return [line for page in pages(subject) for line in page]


def run_client(key, *lines, address=ADDRESS):
    """Returns what client.py prints, and its exit code."""
    command = [CLIENT, "%s:%d" % address, *lines]
    ran = subprocess.run(command, env={**os.environ, "KEY": key}, capture_output=True, text=True)
    return ran.stdout, ran.returncode


# ## Items


def blog(item, revisions, first=1, names=tuple(f"e{n}" for n in range(500))):
    """Returns the FILEs of a blog in which each revision carries over every entry of the one before."""
    yield f"{first} FILE {item} {' '.join(names)}"
    carried = " ".join(f"{name}={item}@#/{name}" for name in names)
    for number in range(first + 1, first + revisions):
        yield f"{number} FILE {item} " + carried.replace("#", str(number - 1))


def chain(length):
    """Returns the FILEs of c1@1, c2@2 and so on, each of which draws on the one before."""
    return ["1 FILE c1 p"] + [f"{n} FILE c{n} p=c{n - 1}@{n - 1}/p" for n in range(2, length + 1)]
