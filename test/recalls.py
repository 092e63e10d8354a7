#!/usr/bin/env python3
# Runs the built server with lists that take several pages, and with 100,000 runs on file.
import time
from concurrent.futures import ThreadPoolExecutor
from harness import DESK_KEY, END, MAX_DATAGRAM, Server, blog, chain, instruct, numbers, pages, recalled
from harness import record, run_client, run_steps, send


def five_thousand_outlets():
    runs = [f"flash@110 jp o{n:04}" for n in range(5_000)]
    instruct(["110 FILE flash lead"])
    record(runs)
    assert run_client(DESK_KEY, "RECALL flash") == ("RUNS\n", 0)

    instruct(["111 WITHDRAW flash * *"])
    lines = [f"{run} lead=withdrawn" for run in runs]
    assert run_client(DESK_KEY, "RECALL flash") == ("\n".join(["RUNS", *lines, ""]), 3)

    # Among these tags are one that leaves no byte to spare, and one that's a byte too long for that.
    for tag in ["t" * size for size in range(1, 33)]:
        fit = lambda heading: (MAX_DATAGRAM - len(f"{'0' * 64} {tag} {heading}\n")) // len(lines[0] + "\n")
        full = fit("RUNS MORE")
        assert pages("flash", tag) == [lines[:full], lines[full : 2 * full], lines[2 * full :]]
        last = fit("RUNS")
        assert send(f"RECALL flash AFTER {runs[-last - 1]}", tag).split("\n") == ["RUNS", *lines[-last:]]


def longest_lines():
    item, names, number = "i" * 64, ["%064d" % i for i in range(500)], 2**63 - 1
    runs = [f"{item}@{number} uk {letter * 64}" for letter in "ab"]
    instruct([f"{number} FILE {item} {' '.join(names)}"])
    record([runs[0], f"{runs[1]} WITHOUT {' '.join(names[1:])}"])
    record([runs[1]])
    instruct([f"1 EMBARGO {item} * * {END}"])
    hit = " ".join(f"{name}={END}" for name in names)
    assert pages(item, "t" * 32) == [[f"{run} {hit}"] for run in runs]


def hundred_thousand_runs(items=20_000):
    """Each story has 20 paragraphs, and draws on the agency, and one in a hundred on the scoop."""
    rest = " ".join(f"p{n}" for n in range(18))
    quote = lambda n: "quote" if n % 100 else "quote=scoop@1/p"
    instruct(["1 FILE agency p", "1 FILE scoop p", "1 FILE unused p", "2 WITHDRAW unused * *"])
    instruct(f"2 FILE s{n:05} lead=agency@1/p {quote(n)} {rest}" for n in range(items))
    runs = [f"s{n // 5:05}@2 {region} o{n:06}" for n, region in enumerate(["jp", "uk", "uk", "us", "us"] * items)]
    record(runs)
    assert pages("unused") == [[]] and pages("agency") == [[]]

    instruct(["2 CORRECT scoop"])
    assert pages("scoop") == [[f"{run} quote=corrected" for n, run in enumerate(runs) if n // 5 % 100 == 0]]
    instruct(["2 WITHDRAW agency uk *"])
    assert recalled("agency") == [f"{run} lead=withdrawn" for run in runs if " uk " in run]

    # The work mustn't be the outlets times their rulings.
    instruct(f"{3 + n} RESTORE agency uk {run.split()[2]}" for n, run in enumerate(runs[:-5]))
    assert pages("agency") == [[f"{run} lead=withdrawn" for run in runs[-4:-2]]]

    # Nor the rulings times the CANCELs. Only the first story's restorations are left.
    instruct(f"{next(numbers)} CANCEL agency {3 + n}" for n in range(5, len(runs) - 5))
    assert recalled("agency") == [f"{run} lead=withdrawn" for run in runs[5:] if " uk " in run]


def share_held_up(work):
    """Gives rulings until the work is done, and returns the longest wait as a share of its time."""
    began, waits = time.monotonic(), [0]
    with ThreadPoolExecutor(1) as pool:
        result = pool.submit(work)
        while not result.done():
            sent = time.monotonic()
            instruct([f"{next(numbers)} LIFT blog/e0 * *"])
            waits.append(time.monotonic() - sent)
    result.result()
    return max(waits) / (time.monotonic() - began)


def live_blog(updates=600, outlets=30):
    """Each update carries over all 500 entries, and the work mustn't be that times the outlets."""
    instruct(blog("blog", updates))
    runs = [f"blog@{updates} uk o{n:02}" for n in range(outlets)]

    # The best of five counts, since other scripts share the machine.
    assert min(share_held_up(lambda: record([run])) for run in runs[:5]) < 0.25
    for run in runs[5:]:
        record([run])

    instruct([f"{next(numbers)} WITHDRAW blog * *"])
    instruct(f"{next(numbers)} RESTORE blog uk o{n:02}" for n in range(outlets - 1))
    hit = " ".join(f"e{p}=withdrawn" for p in range(500))
    assert pages("blog") == [[f"{runs[-1]} {hit}"]]
    assert min(share_held_up(lambda: pages("blog")) for _ in range(5)) < 0.25


def long_chain(length=50_000):
    instruct(chain(length))
    instruct(f"{length + 1} LIFT c{n} * *" for n in range(1, length + 1))
    record([f"c{length}@{length} uk post"])
    instruct(["2 CORRECT c1"])
    assert pages("c1") == [[f"c{length}@{length} uk post p=corrected"]]


with Server():
    run_steps(five_thousand_outlets, longest_lines, hundred_thousand_runs, live_blog, long_chain)
    listed = pages("flash")

with Server():
    assert pages("flash") == listed
