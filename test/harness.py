# Starts the built server and talks to it, for the scripts that put it under load. The test runner
# sets PROGRAM and PORT.
import hmac, itertools, os, random, select, socket, subprocess, sys, time
from concurrent.futures import ThreadPoolExecutor

ADDRESS = ("127.0.0.1", int(os.environ["PORT"]))
DESK_KEY, PUBLISHER_KEY = "the desk's secret key", "the publishers' secret key"
MAX_DATAGRAM = 65507
PAST, NOON = "2020-01-01T00:00:00Z", "2099-03-01T12:00:00.000Z"
numbers = itertools.count(1_000_000)

# To draw the same cases again, set SEED.
seed = int(os.environ.get("SEED", random.randrange(1_000_000)))
draw = random.Random(seed)
print(f"SEED={seed}")


class Server:
    """Runs in a `with` block, and is killed as that ends."""

    def __init__(self, regions="uk,us,jp", log=None, **settings):
        command = [os.environ["PROGRAM"], "--listen", "%s:%d" % ADDRESS, "--data", "data", "--regions", regions]
        settings = {**os.environ, "DESK_KEY": DESK_KEY, "PUBLISHER_KEY": PUBLISHER_KEY, **settings}
        self.process = subprocess.Popen(command, env=settings, stdout=subprocess.PIPE, stderr=log)
        assert self.process.stdout.readline() == b"ready\n"

    def __enter__(self):
        return self

    def __exit__(self, *_):
        self.process.kill()
        self.process.wait()


def signed(key, tag, request):
    message = f"{tag} {request}".encode()
    return hmac.digest(key.encode(), message, "sha256").hex().encode() + b" " + message


def send(key, request):
    with socket.socket(socket.AF_INET, socket.SOCK_DGRAM) as client:
        client.settimeout(20)
        client.sendto(signed(key, "t", request), ADDRESS)
        return client.recv(MAX_DATAGRAM).decode().split(" ", 2)[2][:-1]


def expect(request, expected, within=20):
    began = time.monotonic()
    reply = send(PUBLISHER_KEY if request.startswith(("ASK", "RUN")) else DESK_KEY, request)
    seconds = time.monotonic() - began
    assert reply == expected and seconds < within, f"{request[:80]!r} gave {reply[:200]!r} in {seconds:.2f} s"
    return seconds


def instruct(lines):
    """Sends the lines in as few datagrams as they fit in."""
    request = "DESK"
    for line in lines:
        if len(request) + 1 + len(line) > MAX_DATAGRAM - 67:
            expect(request, "SAVED")
            request = "DESK"
        request += "\n" + line
    expect(request, "SAVED")


def record(runs):
    for at in range(0, len(runs), 100):
        with socket.socket(socket.AF_INET, socket.SOCK_DGRAM) as client:
            client.settimeout(20)
            for run in runs[at : at + 100]:
                client.sendto(signed(PUBLISHER_KEY, "t", f"RUN {run}"), ADDRESS)
            for _ in runs[at : at + 100]:
                assert b" t CLEAR " in client.recv(MAX_DATAGRAM)


def recalled(subject):
    """Returns the lines of all the pages."""
    found, after = [], ""
    while True:
        heading, *lines = send(DESK_KEY, f"RECALL {subject}{after}").split("\n")
        found += lines
        if heading == "RUNS":
            return found
        assert heading == "RUNS MORE", heading
        after = " AFTER " + " ".join(lines[-1].split()[:3])


def rush(requests, tries=3):
    """Publishers send the requests within one second. Those that get RETRY or no reply send them again
    7 seconds later. Returns the replies, with None for each publisher who gave up."""
    datagrams = [signed(PUBLISHER_KEY, n, request) for n, request in enumerate(requests)]
    replies = {}

    # One socket's buffer wouldn't hold all the replies.
    clients = [socket.socket(socket.AF_INET, socket.SOCK_DGRAM) for _ in range(50)]

    def listen_until(end):
        while len(replies) < len(requests) and time.monotonic() < end:
            for client in select.select(clients, [], [], 0.001)[0]:
                _, tag, reply = client.recv(MAX_DATAGRAM).decode().split(" ", 2)
                if reply != "RETRY\n":
                    replies[int(tag)] = reply[:-1]

    for _ in range(tries):
        began = time.monotonic()
        for n, datagram in enumerate(datagrams):
            if n not in replies:
                listen_until(began + n / len(datagrams))
                clients[n % len(clients)].sendto(datagram, ADDRESS)
        listen_until(began + 7)

    for client in clients:
        client.close()
    return [replies.get(n) for n in range(len(requests))]


def withdraw_in_rush(instruction, requests, tries=3):
    """Gives the instruction at the end of a rush's first second, and returns the publishers' replies."""
    with ThreadPoolExecutor(1) as pool:
        replies = pool.submit(rush, requests, tries)
        time.sleep(1)
        seconds = expect(f"DESK\n{instruction}", "SAVED", within=1)
        print(f"  the desk waited {seconds:.2f} s")
        return replies.result()


def blog(item, first, revisions, entries=500):
    """Returns the FILEs of a blog in which each revision carries over every entry of the one before."""
    yield f"{first} FILE {item} " + " ".join(f"e{e}" for e in range(entries))
    carried = " ".join(f"e{e}={item}@#/e{e}" for e in range(entries))
    for number in range(first + 1, first + revisions):
        yield f"{number} FILE {item} " + carried.replace("#", str(number - 1))


def run_steps(*steps):
    for step in steps:
        began = time.monotonic()
        step()
        print(f"{step.__name__}: {time.monotonic() - began:.2f} s")
        sys.stdout.flush()
