#!/usr/bin/env python3
# Publishers write `client.py … && publish`, so its exit code has to be as safe as the reply.
import socket
from concurrent.futures import ThreadPoolExecutor
from harness import DESK_KEY, NOON, PUBLISHER_KEY, Server, run_client, sign


def expect_printed(key, lines, reply, code):
    got = run_client(key, *lines)
    assert got == (reply + "\n", code), (lines, got)


def with_the_server():
    with Server():
        filed = ["1 FILE jobs summary", f"3 EMBARGO jobs us * {NOON}", "4 FILE story lead=jobs@1/summary"]
        expect_printed(DESK_KEY, ["DESK", *filed, "10 FILE trial lead name"], "SAVED", 0)
        expect_printed(PUBLISHER_KEY, ["ASK story uk post"], "CLEAR story@4", 0)
        expect_printed(PUBLISHER_KEY, ["ASK story us post"], f"WAIT story@4 {NOON} lead={NOON}", 3)
        misspelt = ["30 WITHDRAW trail * *", "31 WITHDRAW trial/lead jp *", "32 CORRECT trial/nmae"]
        expect_printed(DESK_KEY, ["DESK", *misspelt], "SAVED unfiled 2 4", 3)
        expect_printed(PUBLISHER_KEY, ["ASK trial jp post"], "CUT trial@10 lead=withdrawn", 3)
        expect_printed(PUBLISHER_KEY, ["ASK nothing uk post"], "UNKNOWN", 3)
        expect_printed(PUBLISHER_KEY, ["ASK story gb post"], "REFUSED region line 1", 1)
        expect_printed(PUBLISHER_KEY, ["RUN trial@10 uk post"], "CLEAR trial@10", 0)
        expect_printed(PUBLISHER_KEY, ["RUN trial@10 jp post"], "CUT trial@10 lead=withdrawn", 3)
        expect_printed(DESK_KEY, ["RECALL trial"], "RUNS", 0)
        expect_printed(DESK_KEY, ["DESK", "33 CORRECT trial/name"], "SAVED", 0)
        expect_printed(DESK_KEY, ["RECALL trial"], "RUNS\ntrial@10 uk post name=corrected", 3)
        expect_printed(DESK_KEY, ["RECALL trial AFTER trial@10 uk post"], "RUNS", 0)
        expect_printed(DESK_KEY, ["RECALL trail"], "UNKNOWN", 3)
        expect_printed(PUBLISHER_KEY, ["RECALL trial"], "REFUSED denied line 1", 1)


def with_a_stand_in(reply, key=PUBLISHER_KEY, line="ASK story uk post", first_page=None):
    """Gives every request this reply, or none, and returns the client's output and exit code. With
    `first_page`, that's the reply to a request that has no AFTER."""
    with socket.socket(socket.AF_INET, socket.SOCK_DGRAM) as server, ThreadPoolExecutor(1) as pool:
        server.bind(("127.0.0.1", 0))
        server.settimeout(0.05)
        client = pool.submit(run_client, PUBLISHER_KEY, line, address=server.getsockname())
        while not client.done():
            try:
                request, sender = server.recvfrom(65535)
            except socket.timeout:
                continue
            signature, tag, _ = request.decode().split(" ", 2)
            text = first_page if first_page and b"AFTER" not in request else reply
            if text is not None:
                message = f"{tag} {text}\n"
                reply_signature = sign(key, f"{signature} {message}")
                server.sendto(f"{reply_signature} {message}".encode(), sender)
        return client.result()


def only_permission_exits_0():
    """That goes for replies that no server gives yet too, however much they look like permission."""
    replies = {
        0: ["CLEAR story@4", "SAVED"],
        1: ["REFUSED conflict line 2", "REFUSED denied line 1"],
        3: [f"WAIT story@4 {NOON} lead={NOON}", "CUT story@4 lead=missing", "UNKNOWN", "SAVED unfiled 2"]
        + ["SAVED unchecked", "CLEARED story@4", "NOT CLEAR story@4", "UNSAVED", "HOLD story@4", "RUNS", ""],
    }
    with ThreadPoolExecutor() as pool:
        unanswered = [pool.submit(with_a_stand_in, reply) for reply in [None, "RETRY"]]
        unanswered.append(pool.submit(with_a_stand_in, "CLEAR story@4", key="some stranger's key"))
        for code in replies:
            for reply in replies[code]:
                got = with_a_stand_in(reply)
                assert got == (reply + "\n", code), got
        for each in unanswered:
            assert each.result() == ("", 1), each.result()


def part_of_a_list_is_never_printed():
    """The last page may be empty, if its runs were freed after the page before was sent."""
    run = "story@4 uk post lead=withdrawn"
    recall = lambda second: with_a_stand_in(second, line="RECALL story", first_page=f"RUNS MORE\n{run}")
    assert recall("RUNS") == (f"RUNS\n{run}\n", 3)
    with ThreadPoolExecutor() as pool:
        for got in pool.map(recall, [None, "RETRY", "UNKNOWN", "REFUSED region line 1", "RUNS MORE"]):
            assert got == ("", 1), got


with ThreadPoolExecutor() as checks:
    for check in [checks.submit(only_permission_exits_0), checks.submit(part_of_a_list_is_never_printed)]:
        check.result()
with_the_server()
