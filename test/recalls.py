#!/usr/bin/env python3
# Runs the built server with lists that take several pages, and with 100,000 runs on file. The test
# runner sets PROGRAM and PORT.
import hmac, itertools, os, socket, subprocess, time
from concurrent.futures import ThreadPoolExecutor

CLIENT = os.path.join(os.path.dirname(__file__), "..", "client.py")
ADDRESS = ("127.0.0.1", int(os.environ["PORT"]))
KEYS = {"DESK_KEY": "the desk's secret key", "PUBLISHER_KEY": "the publishers' secret key"}
MAX_DATAGRAM = 65507
END = "9999-12-31T23:59:59.999999Z"
numbers = itertools.count(1_000_000)


def start():
    command = [os.environ["PROGRAM"], "--listen", "%s:%d" % ADDRESS, "--data", "data", "--regions", "uk,us,jp"]
    server = subprocess.Popen(command, env={**os.environ, **KEYS}, stdout=subprocess.PIPE)
    assert server.stdout.readline() == b"ready\n"
    return server


def send_all(key, requests, tag="t"):
    """Sends the requests at once, and returns their replies in any order."""
    with socket.socket(socket.AF_INET, socket.SOCK_DGRAM) as client:
        client.settimeout(20)
        for request in requests:
            message = f"{tag} {request}"
            signature = hmac.new(KEYS[key].encode(), message.encode(), "sha256").hexdigest()
            client.sendto(f"{signature} {message}".encode(), ADDRESS)
        return [client.recv(MAX_DATAGRAM).decode().split(" ", 2)[2][:-1] for _ in requests]


def desk(request, tag="t"):
    return send_all("DESK_KEY", [request], tag)[0]


def instruct(lines):
    """Sends the lines in as few datagrams as they fit in."""
    requests = ["DESK"]
    for line in lines:
        if len(requests[-1]) + 1 + len(line) > MAX_DATAGRAM - 67:
            requests.append("DESK")
        requests[-1] += "\n" + line
    for request in requests:
        assert desk(request) == "SAVED"


def record(runs):
    for at in range(0, len(runs), 100):
        for reply in send_all("PUBLISHER_KEY", [f"RUN {run}" for run in runs[at : at + 100]]):
            assert reply.startswith("CLEAR "), reply


def pages(subject, tag="t"):
    """Returns the lines of each page."""
    found, after = [], ""
    while True:
        heading, *lines = desk(f"RECALL {subject}{after}", tag).split("\n")
        found.append(lines)
        if heading == "RUNS":
            return found
        assert heading == "RUNS MORE", heading
        after = " AFTER " + " ".join(lines[-1].split()[:3])


def client(request):
    command = [CLIENT, "%s:%d" % ADDRESS, request]
    ran = subprocess.run(command, env={**os.environ, "KEY": KEYS["DESK_KEY"]}, capture_output=True, text=True)
    return ran.stdout.splitlines(), ran.returncode


def five_thousand_outlets():
    runs = [f"flash@110 jp o{n:04}" for n in range(5_000)]
    instruct(["110 FILE flash lead"])
    record(runs)
    assert client("RECALL flash") == (["RUNS"], 0)

    instruct(["111 WITHDRAW flash * *"])
    lines = [f"{run} lead=withdrawn" for run in runs]
    assert client("RECALL flash") == (["RUNS", *lines], 3)

    # Among these tags are one that leaves no byte to spare, and one that's a byte too long for that.
    for tag in ["t" * size for size in range(1, 33)]:
        fit = lambda heading: (MAX_DATAGRAM - len(f"{'0' * 64} {tag} {heading}\n")) // len(lines[0] + "\n")
        full = fit("RUNS MORE")
        assert pages("flash", tag) == [lines[:full], lines[full : 2 * full], lines[2 * full :]]
        last = fit("RUNS")
        assert desk(f"RECALL flash AFTER {runs[-last - 1]}", tag).split("\n") == ["RUNS", *lines[-last:]]


def longest_lines():
    item, names, number = "i" * 64, ["%064d" % i for i in range(500)], 2**63 - 1
    runs = [f"{item}@{number} uk {letter * 64}" for letter in "ab"]
    instruct([f"{number} FILE {item} {' '.join(names)}"])
    record([runs[0], f"{runs[1]} WITHOUT {' '.join(names[1:])}"])
    record([runs[1]])
    instruct([f"1 EMBARGO {item} * * {END}"])
    hit = " ".join(f"{name}={END}" for name in names)
    assert pages(item, "t" * 32) == [[f"{run} {hit}"] for run in runs]


def hundred_thousand_runs(items=20_000):
    """Each story has 20 paragraphs, and draws on the agency, and one in a hundred on the scoop."""
    rest = " ".join(f"p{n}" for n in range(18))
    quote = lambda n: "quote" if n % 100 else "quote=scoop@1/p"
    instruct(["1 FILE agency p", "1 FILE scoop p", "1 FILE unused p", "2 WITHDRAW unused * *"])
    instruct(f"2 FILE s{n:05} lead=agency@1/p {quote(n)} {rest}" for n in range(items))
    runs = [f"s{n // 5:05}@2 {region} o{n:06}" for n, region in enumerate(["jp", "uk", "uk", "us", "us"] * items)]
    record(runs)
    assert pages("unused") == [[]] and pages("agency") == [[]]

    instruct(["2 CORRECT scoop"])
    assert pages("scoop") == [[f"{run} quote=corrected" for n, run in enumerate(runs) if n // 5 % 100 == 0]]
    instruct(["2 WITHDRAW agency uk *"])
    assert sum(pages("agency"), []) == [f"{run} lead=withdrawn" for run in runs if " uk " in run]

    # The work mustn't be the outlets times their rulings.
    instruct(f"{3 + n} RESTORE agency uk {run.split()[2]}" for n, run in enumerate(runs[:-5]))
    assert pages("agency") == [[f"{run} lead=withdrawn" for run in runs[-4:-2]]]

    # Nor the rulings times the CANCELs. Only the first story's restorations are left.
    instruct(f"{next(numbers)} CANCEL agency {3 + n}" for n in range(5, len(runs) - 5))
    assert sum(pages("agency"), []) == [f"{run} lead=withdrawn" for run in runs[5:] if " uk " in run]


def share_held_up(work):
    """Gives rulings until the work is done, and returns the longest wait as a share of its time."""
    began, waits = time.monotonic(), [0]
    with ThreadPoolExecutor(1) as pool:
        result = pool.submit(work)
        while not result.done():
            sent = time.monotonic()
            instruct([f"{next(numbers)} LIFT blog/0 * *"])
            waits.append(time.monotonic() - sent)
    result.result()
    return max(waits) / (time.monotonic() - began)


def live_blog(updates=600, outlets=30):
    """Each update carries over all 500 entries, and the work mustn't be that times the outlets."""
    instruct(["1 FILE blog " + " ".join(str(p) for p in range(500))])
    for n in range(2, updates + 1):
        instruct([f"{n} FILE blog " + " ".join(f"{p}=blog@{n - 1}/{p}" for p in range(500))])

    runs = [f"blog@{updates} uk o{n:02}" for n in range(outlets)]

    # The best of five counts, since other scripts share the machine.
    assert min(share_held_up(lambda: record([run])) for run in runs[:5]) < 0.25
    for run in runs[5:]:
        record([run])

    instruct([f"{next(numbers)} WITHDRAW blog * *"])
    instruct(f"{next(numbers)} RESTORE blog uk o{n:02}" for n in range(outlets - 1))
    hit = " ".join(f"{p}=withdrawn" for p in range(500))
    assert pages("blog") == [[f"{runs[-1]} {hit}"]]
    assert min(share_held_up(lambda: pages("blog")) for _ in range(5)) < 0.25


def long_chain(length=50_000):
    instruct(["1 FILE c1 p"] + [f"{n} FILE c{n} p=c{n - 1}@{n - 1}/p" for n in range(2, length + 1)])
    instruct(f"{length + 1} LIFT c{n} * *" for n in range(1, length + 1))
    record([f"c{length}@{length} uk post"])
    instruct(["2 CORRECT c1"])
    assert pages("c1") == [[f"c{length}@{length} uk post p=corrected"]]


server = start()
try:
    for step in [five_thousand_outlets, longest_lines, hundred_thousand_runs, live_blog, long_chain]:
        began = time.time()
        step()
        print(f"{step.__name__}: {time.time() - began:.2f} s")

    listed = pages("flash")
    server.kill()
    server.wait()
    server = start()
    assert pages("flash") == listed
finally:
    server.kill()
