#!/usr/bin/env python3
# Starts the built server on a data folder that was saved before there were indexes. It holds:
#   1 FILE report p q                           6 EMBARGO report/q * * NOON
#   2 FILE alert lead=report@1/p                7 LIFT report/q uk sun
#   3 FILE alert lead=alert@2/lead              8 LIFT report/q uk post
#   4 FILE story a=alert@3/lead b=report@1/q    9 CANCEL report 8
#   5 FILE other p                              10 WITHDRAW report/p uk *
#                                               11 CORRECT report/p
# and runs of alert@3 and other@5 by uk post, and of story@4 by us times, and WITHOUT a by uk sun.
import os, tarfile
from harness import NOON, Server, expect, recalled

with tarfile.open(os.path.join(os.path.dirname(__file__), "before_indexes.tgz")) as archive:
    archive.extractall()

for _ in range(2):
    with open("log", "w") as log, Server(log=log, DATA_THERE="1"):
        assert recalled("report") == ["alert@3 uk post lead=withdrawn", f"story@4 us times a=corrected b={NOON}"]
        expect("RUN story@4 uk sun WITHOUT a", "CLEAR story@4")
        expect("ASK story uk post", f"CUT story@4 a=withdrawn b={NOON}")
    assert "indexes" not in open("log").read()
