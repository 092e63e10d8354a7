#!/usr/bin/env python3
# Runs the built server with a lot on file that has nothing to do with a RECALL's subject. There's
# less than slow/full_size.py has, so the time allowed is shorter too.
from harness import Server, blog, draw, expect, instruct, recalled, record, run_steps, send


def expect_quick_list(subject, *lines):
    """The best of five counts, since other scripts share the machine."""
    seconds = min(expect(f"RECALL {subject}", "\n".join(["RUNS", *lines])) for _ in range(5))
    assert seconds < 0.05, f"RECALL {subject} took {seconds:.2f} s"


def alert_among_blogs():
    instruct(["11004 FILE alert lead"])
    record(["alert@11004 uk post"])
    instruct(["11005 WITHDRAW alert * *"])
    for n in range(20):
        instruct(blog(f"live{n}", 250))
        record([f"live{n}@250 uk post"])
    expect_quick_list("alert", "alert@11004 uk post lead=withdrawn")


def near_misses(count=100_000):
    """Much has run that comes close to the subject, on all sides of it, but doesn't draw on it."""
    blogs = " ".join(f"q{n}=live{n}@250/e0" for n in range(20))
    instruct([
        "300 FILE report wrong right",
        "301 FILE digest lead=report@300/wrong other",
        "302 FILE digest lead other=digest@301/other",
        f"303 FILE roundup lead=digest@301/lead {blogs}",
    ])
    sources = ["", "=report@300/right", "=digest@301/other", "=digest@302/lead", "=live0@1/e0"]
    items = [f"{draw.choice('aejsz')}{n}" for n in range(count)]
    instruct(f"304 FILE {item} lead{draw.choice(sources)} body" for item in items)
    record([f"{item}@304 uk post" for item in items])
    record([f"digest@302 uk o{n}" for n in range(count // 2)])
    record(["digest@301 us post", "roundup@303 uk post"])

    instruct(["305 CORRECT report/wrong"])
    lines = ["digest@301 us post lead=corrected", "roundup@303 uk post lead=corrected"]
    expect_quick_list("report/wrong", *lines)
    expect_quick_list("report/wrong AFTER digest@301 us post", lines[1])
    expect_quick_list("roundup/lead AFTER roundup@303 uk post")
    expect_quick_list("alert", "alert@11004 uk post lead=withdrawn")


def page_of_a_long_list():
    """Nor does one page have to wait for all that does draw on the subject."""
    instruct(f"11100 FILE copy{n:06} p=alert@11004/lead" for n in range(200_000))
    runs = [f"copy{n:06}@11100 us post" for n in range(3_000)]
    instruct(["11006 RESTORE alert us *"])
    record(runs)
    instruct(["11007 WITHDRAW alert us *"])
    assert recalled("alert")[1:] == [f"{run} p=withdrawn" for run in runs]

    request = "RECALL alert AFTER copy@1 uk post"
    page = send(request)
    assert page.startswith("RUNS MORE") and min(expect(request, page) for _ in range(5)) < 0.1


with Server():
    run_steps(alert_among_blogs, near_misses, page_of_a_long_list)
