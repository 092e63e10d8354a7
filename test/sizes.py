#!/usr/bin/env python3
# Runs the built server with the largest messages, long and tangled chains of sources, many clients,
# a kill, too little memory and damaged files.
import glob, os, uuid
from concurrent.futures import ThreadPoolExecutor
from harness import END, MAX_REQUEST, Server, blog, chain, expect, instruct, run_steps


def longest_answer():
    item, names = "i" * 64, ["%064d" % i for i in range(500)]
    number = 2**63 - 1
    instruct([f"1 EMBARGO {item} * * {END}", f"{number} FILE {item} {' '.join(names)}"], pad=True)
    held = " ".join(f"{name}={END}" for name in names)
    expect(f"ASK {item} uk post", f"WAIT {item}@{number} {END} {held}")


def long_chain(length=50_000):
    instruct([*chain(length), f"2 EMBARGO c1 uk * {END}"])
    expect(f"ASK c{length} uk post", f"WAIT c{length}@{length} {END} p={END}")
    expect(f"ASK c{length} us post", f"CLEAR c{length}@{length}")


def tangle(layers=40):
    """Each paragraph draws on ten in the layer below, which makes 10 ** 39 paths to the bottom."""
    instruct(["1 FILE t " + " ".join(str(p) for p in range(500))])
    for n in range(2, layers + 1):
        sources = lambda p: ",".join(f"t@{n - 1}/{(p * 10 + i) % 500}" for i in range(10))
        instruct([f"{n} FILE t " + " ".join(f"{p}={sources(p)}" for p in range(500))])
    expect("ASK t uk post", f"CLEAR t@{layers}")
    instruct([f"{layers + 1} WITHDRAW t/499 uk *"])
    expect("ASK t uk post", f"CUT t@{layers} " + " ".join(f"{p}=withdrawn" for p in range(500)))


def many_rulings(count=20_000):
    instruct(["1 FILE r " + " ".join(str(p) for p in range(500)), f"2 EMBARGO r/0 * * {END}"])
    instruct(f"{n} LIFT r/0 uk outlet-{n}" for n in range(3, count))
    expect("ASK r uk outlet-7", "CLEAR r@1")
    expect("ASK r us outlet-7", f"WAIT r@1 {END} 0={END}")


def many_cancels(count=20_000):
    """All but one of those lifts are taken back, and the work mustn't be the lifts times the CANCELs."""
    instruct(f"{count + n} CANCEL r {n}" for n in range(3, count) if n != 8)
    expect("ASK r uk outlet-7", f"WAIT r@1 {END} 0={END}")
    expect("ASK r uk outlet-8", "CLEAR r@1")


def ruled_revisions(count=30_000):
    """Each revision draws on the one before and has a ruling, so the work mustn't be their product."""
    last = 2 * count + 1
    for item, name in [("same", lambda n: "p"), ("renamed", lambda n: f"p{n}")]:
        lines = [f"1 FILE {item} {name(1)}"]
        for n in range(3, last + 1, 2):
            lines.append(f"{n - 1} EMBARGO {item}/{name(n - 2)} uk * {END}")
            lines.append(f"{n} FILE {item} {name(n)}={item}@{n - 2}/{name(n - 2)}")
        instruct(lines)
        expect(f"ASK {item} uk post", f"WAIT {item}@{last} {END} {name(last)}={END}")
        expect(f"ASK {item} us post", f"CLEAR {item}@{last}")


def live_blog(updates=1_200):
    """Each update carries over all 500 entries, which are named by UUIDs, from the one before."""
    instruct(blog("blog", updates, names=[str(uuid.UUID(int=n)) for n in range(500)]))
    expect("ASK blog uk post", f"CLEAR blog@{updates}")


def most_unfiled():
    """A full datagram of the shortest rulings, or CANCELs, gets the longest confirmation."""
    for line in ["\n1 CORRECT x", "\n2 CANCEL y 1"]:
        count = (MAX_REQUEST - len("DESK")) // len(line)
        expect("DESK" + line * count, "SAVED unfiled " + " ".join(str(n + 2) for n in range(count)))


def misspelt_in_long_histories(count=2_000):
    """Each misspelling has to be sought in every revision, so the work mustn't be their product."""
    items = ["blog", "renamed"]
    lines = [f"{100_000 + n} CORRECT {items[n % 2]}/typo{n}" for n in range(count)]
    request = "\n".join(["DESK", "99999 LIFT renamed/p1 us *", *lines])
    expect(request, "SAVED unfiled " + " ".join(str(n + 3) for n in range(count)))


def file_layers(count, width, name_size, fan_in):
    """Files about `count` sources, in revisions of `width` paragraphs, and returns the last."""
    item, last = f"w{width}-{name_size}-{fan_in}", count // (width * fan_in)
    names = [str(p).zfill(name_size) for p in range(width)]
    sources = lambda n, p: ",".join(f"{item}@{n - 1}/{names[p - i]}" for i in range(fan_in))
    paragraphs = lambda n: " ".join(f"{names[p]}={sources(n, p)}" for p in range(width))
    instruct([f"1 FILE {item} {' '.join(names)}"])
    instruct(f"{n} FILE {item} {paragraphs(n)}" for n in range(2, last + 1))
    return f"{item}@{last}"


def same_work_at_any_width(count=50_000):
    """As many sources take about as long, however their paragraphs are grouped into revisions."""
    for name_size, fan_in in [(3, 1), (3, 5), (20, 2), (50, 1)]:
        revisions = [file_layers(count, width, name_size, fan_in) for width in [5, 50, 500]]
        # They take turns, and the best time counts, since other scripts share the machine.
        rounds = [[expect(f"ASK {each} uk post", f"CLEAR {each}") for each in revisions] for _ in range(5)]
        best = [min(times) for times in zip(*rounds)]
        assert max(best) < 2.5 * min(best), f"{revisions} took {best} seconds"


def many_clients(count=1_000):
    def client(n):
        instruct([f"1 FILE s{n} p", f"2 WITHDRAW s{n} uk *"])
        expect(f"ASK s{n} uk post", f"CUT s{n}@1 p=withdrawn")

    with ThreadPoolExecutor(32) as pool:
        list(pool.map(client, range(count)))


def out_of_memory():
    """The blog needs more than the server has. That question is stopped, and the others go on."""
    expect("ASK blog uk post", "RETRY")
    instruct(["3 WITHDRAW s0 us *"])
    expect("ASK s0 us post", "CUT s0@1 p=withdrawn")


def damaged_tables():
    """The oldest rows are only in these files, and haven't been read since the server started."""
    tables = glob.glob("data/store/*.table")
    assert tables
    for table in tables:
        os.truncate(table, 0)
    expect("ASK c1 uk post", "RETRY")
    expect("DESK\n1 FILE c1 p", "RETRY")


with Server():
    run_steps(
        longest_answer,
        long_chain,
        tangle,
        many_rulings,
        many_cancels,
        ruled_revisions,
        same_work_at_any_width,
        live_blog,
        most_unfiled,
        misspelt_in_long_histories,
        many_clients,
    )

with Server(STET_MEMORY="128M") as server:
    expect("ASK s999 uk post", "CUT s999@1 p=withdrawn")
    run_steps(out_of_memory, damaged_tables)
    server.process.terminate()
    assert server.process.wait(20) == 0
