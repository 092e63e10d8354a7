#!/usr/bin/env python3
# Runs the built server on long blogs and many stories, at the sizes that the desk has met. It takes
# about ten minutes, so it's run by hand, in an empty folder, with PROGRAM and PORT set.
import os, sys, time
from concurrent.futures import ThreadPoolExecutor

sys.path.insert(0, os.path.join(os.path.dirname(__file__), "..", "test"))
from blogs import BLOGS, roundup
from harness import Server, blog, expect, instruct, record, run_steps

ALERT = "RUNS\nalert@11004 uk post lead=withdrawn"


def alert_among_blogs():
    instruct(["11004 FILE alert lead"])
    expect("RUN alert@11004 uk post", "CLEAR alert@11004")
    instruct(["11005 WITHDRAW alert * *"])
    for item in [f"live{n}" for n in range(1, 201)]:
        carried = [f"e{e}={item}@#/e{e}" for e in range(1, 500)]
        entries = lambda k: " ".join([*carried[: k - 1], f"e{k}"]).replace("#", str(12000 + k - 1))
        instruct(f"{12000 + k} FILE {item} {entries(k)}" for k in range(1, 501))
        expect(f"RUN {item}@12500 uk post", f"CLEAR {item}@12500")
    expect("RECALL alert", ALERT, within=1)


def alert_among_stories(count=1_250_000):
    rest = " ".join(f"p{n}" for n in range(19))
    instruct(f"1 FILE s{n} {rest}" for n in range(count))
    for first in range(0, count, 10_000):
        record([f"s{n}@1 uk o{k}" for n in range(first, first + 10_000) for k in range(5)])
    expect("RECALL alert", ALERT, within=1)


def source_filed_after_its_run():
    instruct(["13002 FILE recap a=memo@13001/x b"])
    expect("RUN recap@13002 uk post WITHOUT a", "CLEAR recap@13002")
    instruct(["13001 FILE memo x=live7@12500/e1"])
    expect("RUN recap@13002 us times", "CLEAR recap@13002")
    instruct(["13003 WITHDRAW live7/e1 * *"])
    expect("RECALL live7", "RUNS\nlive7@12500 uk post e1=withdrawn\nrecap@13002 us times a=withdrawn", within=1)


def repeat_that_is_overtaken():
    for item in BLOGS:
        instruct(blog(item, 1200, first=14001))
    seconds = expect("RUN long1@15200 uk post", "CLEAR long1@15200")
    with ThreadPoolExecutor(1) as pool:
        repeat = pool.submit(expect, "RUN long1@15200 uk post", "CUT long1@15200 e499=withdrawn")
        time.sleep(seconds / 4)
        instruct(["15201 WITHDRAW long1/e499 * *"])
        repeat.result()
    expect("RECALL long1", "RUNS\nlong1@15200 uk post e499=withdrawn")


def roundup_of_long_blogs():
    roundup(15200)


with Server():
    run_steps(alert_among_blogs, alert_among_stories)

with Server():
    expect("RECALL alert", ALERT, within=1)
    run_steps(source_filed_after_its_run, repeat_that_is_overtaken)

with Server(STET_MEMORY="1G"):
    run_steps(roundup_of_long_blogs)
