#!/usr/bin/env python3
# Runs the built server with a lot on file that has nothing to do with a RECALL's subject. There's
# less than in the ticket, which slow/ticket.py has, so the time allowed is shorter too.
from harness import *


def record(runs):
    for at in range(0, len(runs), 100):
        with socket.socket(socket.AF_INET, socket.SOCK_DGRAM) as client:
            client.settimeout(20)
            for run in runs[at : at + 100]:
                client.sendto(signed(PUBLISHER_KEY, "t", f"RUN {run}"), ADDRESS)
            for _ in runs[at : at + 100]:
                assert b" t CLEAR " in client.recv(MAX_DATAGRAM)


def expect_quick_list(subject, *lines):
    """The best of five counts, since other scripts share the machine."""
    seconds = min(expect(f"RECALL {subject}", "\n".join(["RUNS", *lines])) for _ in range(5))
    assert seconds < 0.05, f"RECALL {subject} took {seconds:.2f} s"


def alert_among_blogs():
    instruct(["11004 FILE alert lead"])
    record(["alert@11004 uk post"])
    instruct(["11005 WITHDRAW alert * *"])
    for n in range(20):
        instruct(blog(f"live{n}", 1, 250))
        record([f"live{n}@250 uk post"])
    expect_quick_list("alert", "alert@11004 uk post lead=withdrawn")


with Server():
    run_steps(alert_among_blogs)
