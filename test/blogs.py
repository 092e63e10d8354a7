#!/usr/bin/env python3
# Runs the built server, with little memory, on short stories that quote long live blogs. They're a
# quarter as long as the ticket's, which slow/ticket.py has, and there's a quarter of the memory.
from harness import *

BLOGS, REVISIONS = [f"long{n}" for n in range(1, 11)], 300


def roundup():
    quotes = " ".join(f"q{n + 1}={item}@{REVISIONS}/e0" for n, item in enumerate(BLOGS))
    instruct([f"15202 FILE roundup {quotes}"])
    expect("ASK roundup uk post", "CLEAR roundup@15202")
    expect("RUN roundup@15202 uk post", "CLEAR roundup@15202")
    instruct(["15203 CORRECT long3/e0"])
    expect("ASK roundup uk post", "CUT roundup@15202 q3=corrected")
    expect("RECALL long3", "RUNS\nroundup@15202 uk post q3=corrected")


with Server():
    for item in BLOGS:
        instruct(blog(item, 1, REVISIONS))

with Server(STET_MEMORY="256M"):
    run_steps(roundup)
