#!/usr/bin/env python3
# Runs the built server with the largest messages, long and tangled chains of sources, many clients,
# a kill, too little memory and damaged files. The test runner sets PROGRAM and PORT.
import glob, hmac, itertools, os, socket, subprocess, time, uuid
from concurrent.futures import ThreadPoolExecutor

ADDRESS = ("127.0.0.1", int(os.environ["PORT"]))
KEYS = {"DESK_KEY": "the desk's secret key", "PUBLISHER_KEY": "the publishers' secret key"}
MAX_DATAGRAM = 65507
END = "9999-12-31T23:59:59.999999Z"
tags = itertools.count()


def start(**settings):
    command = [os.environ["PROGRAM"], "--listen", "%s:%d" % ADDRESS, "--data", "data", "--regions", "uk,us"]
    server = subprocess.Popen(command, env={**os.environ, **KEYS, **settings}, stdout=subprocess.PIPE)
    assert server.stdout.readline() == b"ready\n"
    return server


def sign(key, message):
    return hmac.new(KEYS[key].encode(), message.encode(), "sha256").hexdigest()


def send(key, request):
    tag = "%08d" % next(tags)
    signature = sign(key, f"{tag} {request}")
    with socket.socket(socket.AF_INET, socket.SOCK_DGRAM) as client:
        client.settimeout(20)
        client.sendto(f"{signature} {tag} {request}".encode(), ADDRESS)
        reply_signature, reply = client.recv(MAX_DATAGRAM).decode().split(" ", 1)
    assert reply_signature == sign(key, f"{signature} {reply}") and reply.startswith(tag)
    return reply[9:-1]


def expect(question, expected):
    reply = send("PUBLISHER_KEY", f"ASK {question}")
    assert reply == expected, f"{question} gave {reply[:200]}"


def instruct(lines, pad=False):
    """Sends the lines in as few datagrams as they fit in."""
    room = MAX_DATAGRAM - 64 - 10
    requests = ["DESK"]
    for line in lines:
        if len(requests[-1]) + 1 + len(line) > room:
            requests.append("DESK")
        requests[-1] += "\n" + line
    for request in requests:
        reply = send("DESK_KEY", request.ljust(room) if pad else request)
        assert reply == "SAVED", reply


def longest_answer():
    item, names = "i" * 64, ["%064d" % i for i in range(500)]
    number = 2**63 - 1
    instruct([f"1 EMBARGO {item} * * {END}", f"{number} FILE {item} {' '.join(names)}"], pad=True)
    held = " ".join(f"{name}={END}" for name in names)
    expect(f"{item} uk post", f"WAIT {item}@{number} {END} {held}")


def long_chain(length=50_000):
    instruct(["1 FILE c1 p", f"2 EMBARGO c1 uk * {END}"])
    instruct(f"{n} FILE c{n} p=c{n - 1}@{n - 1}/p" for n in range(2, length + 1))
    expect(f"c{length} uk post", f"WAIT c{length}@{length} {END} p={END}")
    expect(f"c{length} us post", f"CLEAR c{length}@{length}")


def tangle(layers=40):
    """Each paragraph draws on ten in the layer below, which makes 10 ** 39 paths to the bottom."""
    instruct(["1 FILE t " + " ".join(str(p) for p in range(500))])
    for n in range(2, layers + 1):
        sources = lambda p: ",".join(f"t@{n - 1}/{(p * 10 + i) % 500}" for i in range(10))
        instruct([f"{n} FILE t " + " ".join(f"{p}={sources(p)}" for p in range(500))])
    expect("t uk post", f"CLEAR t@{layers}")
    instruct([f"{layers + 1} WITHDRAW t/499 uk *"])
    expect("t uk post", f"CUT t@{layers} " + " ".join(f"{p}=withdrawn" for p in range(500)))


def many_rulings(count=20_000):
    instruct(["1 FILE r " + " ".join(str(p) for p in range(500)), f"2 EMBARGO r/0 * * {END}"])
    instruct(f"{n} LIFT r/0 uk outlet-{n}" for n in range(3, count))
    expect("r uk outlet-7", "CLEAR r@1")
    expect("r us outlet-7", f"WAIT r@1 {END} 0={END}")


def many_cancels(count=20_000):
    """All but one of those lifts are taken back, and the work mustn't be the lifts times the CANCELs."""
    instruct(f"{count + n} CANCEL r {n}" for n in range(3, count) if n != 8)
    expect("r uk outlet-7", f"WAIT r@1 {END} 0={END}")
    expect("r uk outlet-8", "CLEAR r@1")


def ruled_revisions(count=30_000):
    """Each revision draws on the one before and has a ruling, so the work mustn't be their product."""
    last = 2 * count + 1
    for item, name in [("same", lambda n: "p"), ("renamed", lambda n: f"p{n}")]:
        lines = [f"1 FILE {item} {name(1)}"]
        for n in range(3, last + 1, 2):
            lines.append(f"{n - 1} EMBARGO {item}/{name(n - 2)} uk * {END}")
            lines.append(f"{n} FILE {item} {name(n)}={item}@{n - 2}/{name(n - 2)}")
        instruct(lines)
        expect(f"{item} uk post", f"WAIT {item}@{last} {END} {name(last)}={END}")
        expect(f"{item} us post", f"CLEAR {item}@{last}")


def live_blog(updates=1_200):
    """Each update carries over all 500 entries, which are named by UUIDs, from the one before."""
    names = [str(uuid.UUID(int=n)) for n in range(500)]
    instruct([f"1 FILE blog {' '.join(names)}"])
    for n in range(2, updates + 1):
        instruct([f"{n} FILE blog " + " ".join(f"{name}=blog@{n - 1}/{name}" for name in names)])
    expect("blog uk post", f"CLEAR blog@{updates}")


def most_unfiled():
    """A full datagram of the shortest rulings, or CANCELs, gets the longest confirmation."""
    for line in ["\n1 CORRECT x", "\n2 CANCEL y 1"]:
        count = (MAX_DATAGRAM - 64 - 10 - len("DESK")) // len(line)
        reply = send("DESK_KEY", "DESK" + line * count)
        assert reply == "SAVED unfiled " + " ".join(str(n + 2) for n in range(count)), reply[:200]


def misspelt_in_long_histories(count=2_000):
    """Each misspelling has to be sought in every revision, so the work mustn't be their product."""
    items = ["blog", "renamed"]
    lines = [f"{100_000 + n} CORRECT {items[n % 2]}/typo{n}" for n in range(count)]
    reply = send("DESK_KEY", "\n".join(["DESK", "99999 LIFT renamed/p1 us *", *lines]))
    assert reply == "SAVED unfiled " + " ".join(str(n + 3) for n in range(count)), reply[:200]


def file_layers(count, width, name_size, fan_in):
    """Files about `count` sources, in revisions of `width` paragraphs, and returns the last."""
    item, last = f"w{width}-{name_size}-{fan_in}", count // (width * fan_in)
    names = [str(p).zfill(name_size) for p in range(width)]
    sources = lambda n, p: ",".join(f"{item}@{n - 1}/{names[p - i]}" for i in range(fan_in))
    paragraphs = lambda n: " ".join(f"{names[p]}={sources(n, p)}" for p in range(width))
    instruct([f"1 FILE {item} {' '.join(names)}"])
    instruct(f"{n} FILE {item} {paragraphs(n)}" for n in range(2, last + 1))
    return f"{item}@{last}"


def seconds_to_clear(revision):
    began = time.monotonic()
    expect(f"{revision} uk post", f"CLEAR {revision}")
    return time.monotonic() - began


def same_work_at_any_width(count=50_000):
    """As many sources take about as long, however their paragraphs are grouped into revisions."""
    for name_size, fan_in in [(3, 1), (3, 5), (20, 2), (50, 1)]:
        revisions = [file_layers(count, width, name_size, fan_in) for width in [5, 50, 500]]
        # They take turns, and the best time counts, since other scripts share the machine.
        rounds = [[seconds_to_clear(revision) for revision in revisions] for _ in range(5)]
        best = [min(times) for times in zip(*rounds)]
        assert max(best) < 2.5 * min(best), f"{revisions} took {best} seconds"


def many_clients(count=1_000):
    def client(n):
        instruct([f"1 FILE s{n} p", f"2 WITHDRAW s{n} uk *"])
        expect(f"s{n} uk post", f"CUT s{n}@1 p=withdrawn")

    with ThreadPoolExecutor(32) as pool:
        list(pool.map(client, range(count)))


def out_of_memory():
    """The blog needs more than the server has. That question is stopped, and the others go on."""
    expect("blog uk post", "RETRY")
    instruct(["3 WITHDRAW s0 us *"])
    expect("s0 us post", "CUT s0@1 p=withdrawn")


def damaged_tables():
    """The oldest rows are only in these files, and haven't been read since the server started."""
    tables = glob.glob("data/store/*.table")
    assert tables
    for table in tables:
        os.truncate(table, 0)
    expect("c1 uk post", "RETRY")
    assert send("DESK_KEY", "DESK\n1 FILE c1 p") == "RETRY"


server = start()
try:
    for step in [
        longest_answer,
        long_chain,
        tangle,
        many_rulings,
        many_cancels,
        ruled_revisions,
        same_work_at_any_width,
        live_blog,
        most_unfiled,
        misspelt_in_long_histories,
        many_clients,
    ]:
        began = time.time()
        step()
        print(f"{step.__name__}: {time.time() - began:.2f} s")

    server.kill()
    server.wait()
    server = start(STET_MEMORY="128M")
    expect("s999 uk post", "CUT s999@1 p=withdrawn")
    out_of_memory()
    damaged_tables()
    server.terminate()
    assert server.wait(20) == 0
finally:
    server.kill()
