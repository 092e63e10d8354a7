#!/usr/bin/env python3
# Runs the built server while thousands of outlets send a RUN at once, and the desk withdraws it.
from harness import *


def embargo_for_each_outlet(count=10_000):
    outlets = [f"o{k}" for k in range(1, count + 1)]
    instruct(["145 FILE survey p", "146 FILE piece lead=survey@145/p"])
    instruct(f"{1001 + k} EMBARGO survey uk {outlet} {PAST}" for k, outlet in enumerate(outlets))
    instruct([f"11001 EMBARGO survey uk late {NOON}"])

    replies = withdraw_in_rush("11002 WITHDRAW survey * *", [f"RUN piece@146 uk {outlet}" for outlet in outlets])
    assert set(replies) <= {"CLEAR piece@146", "CUT piece@146 lead=withdrawn"}, set(replies)
    cleared = [outlet for outlet, reply in zip(outlets, replies) if reply.startswith("CLEAR")]
    assert {f"piece@146 uk {outlet} lead=withdrawn" for outlet in cleared} <= set(recalled("survey"))
    expect("ASK piece uk o1", "CUT piece@146 lead=withdrawn")

    instruct(["11003 RESTORE survey * *"])
    expect("ASK piece uk o1", "CLEAR piece@146")
    expect("ASK piece uk late", f"WAIT piece@146 {NOON} lead={NOON}")
    expect("RECALL survey", "RUNS")


with Server():
    run_steps(embargo_for_each_outlet)
