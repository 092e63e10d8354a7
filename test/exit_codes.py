#!/usr/bin/env python3
# Publishers write `client.py … && publish`, so its exit code has to be as safe as the reply. The
# test runner sets PROGRAM and PORT.
import hmac, os, socket, subprocess
from concurrent.futures import ThreadPoolExecutor

CLIENT = os.path.join(os.path.dirname(__file__), "..", "client.py")
ADDRESS = "127.0.0.1:" + os.environ["PORT"]
DESK_KEY, PUBLISHER_KEY = "the desk's secret key", "the publishers' secret key"
NINE = "2099-03-01T09:00:00.000Z"


def expect(key, lines, reply, code):
    ran = subprocess.run([CLIENT, ADDRESS, *lines], env={**os.environ, "KEY": key}, capture_output=True, text=True)
    assert (ran.stdout, ran.returncode) == (reply + "\n", code), ran


def with_the_server():
    command = [os.environ["PROGRAM"], "--listen", ADDRESS, "--data", "data", "--regions", "uk,us,jp"]
    keys = {"DESK_KEY": DESK_KEY, "PUBLISHER_KEY": PUBLISHER_KEY}
    with subprocess.Popen(command, env={**os.environ, **keys}, stdout=subprocess.PIPE) as server:
        try:
            assert server.stdout.readline() == b"ready\n"
            filed = ["1 FILE jobs summary", f"3 EMBARGO jobs us * {NINE}", "4 FILE story lead=jobs@1/summary"]
            expect(DESK_KEY, ["DESK", *filed, "10 FILE trial lead name"], "SAVED", 0)
            expect(PUBLISHER_KEY, ["ASK story uk post"], "CLEAR story@4", 0)
            expect(PUBLISHER_KEY, ["ASK story us post"], f"WAIT story@4 {NINE} lead={NINE}", 3)
            misspelt = ["30 WITHDRAW trail * *", "31 WITHDRAW trial/lead jp *", "32 CORRECT trial/nmae"]
            expect(DESK_KEY, ["DESK", *misspelt], "SAVED unfiled 2 4", 3)
            expect(PUBLISHER_KEY, ["ASK trial jp post"], "CUT trial@10 lead=withdrawn", 3)
            expect(PUBLISHER_KEY, ["ASK nothing uk post"], "UNKNOWN", 3)
            expect(PUBLISHER_KEY, ["ASK story gb post"], "REFUSED region line 1", 1)
            expect(PUBLISHER_KEY, ["RUN trial@10 uk post"], "CLEAR trial@10", 0)
            expect(PUBLISHER_KEY, ["RUN trial@10 jp post"], "CUT trial@10 lead=withdrawn", 3)
            expect(DESK_KEY, ["RECALL trial"], "RUNS", 0)
            expect(DESK_KEY, ["DESK", "33 CORRECT trial/name"], "SAVED", 0)
            expect(DESK_KEY, ["RECALL trial"], "RUNS\ntrial@10 uk post name=corrected", 3)
            expect(DESK_KEY, ["RECALL trial AFTER trial@10 uk post"], "RUNS", 0)
            expect(DESK_KEY, ["RECALL trail"], "UNKNOWN", 3)
            expect(PUBLISHER_KEY, ["RECALL trial"], "REFUSED denied line 1", 1)
        finally:
            server.kill()


def sign(key, message):
    return hmac.new(key.encode(), message, "sha256").hexdigest().encode()


def with_a_stand_in(reply, key=PUBLISHER_KEY, line="ASK story uk post", first_page=None):
    """Gives every request this reply, or none, and returns the client's output and exit code. With
    `first_page`, that's the reply to a request that has no AFTER."""
    with socket.socket(socket.AF_INET, socket.SOCK_DGRAM) as server:
        server.bind(("127.0.0.1", 0))
        server.settimeout(0.05)
        command = [CLIENT, "%s:%d" % server.getsockname(), line]
        client = subprocess.Popen(command, env={**os.environ, "KEY": PUBLISHER_KEY}, stdout=subprocess.PIPE, text=True)
        while client.poll() is None:
            try:
                request, sender = server.recvfrom(65535)
            except socket.timeout:
                continue
            signature, tag, _ = request.split(b" ", 2)
            text = first_page if first_page and b"AFTER" not in request else reply
            if text is not None:
                message = tag + f" {text}\n".encode()
                server.sendto(sign(key, signature + b" " + message) + b" " + message, sender)
        return client.communicate()[0], client.returncode


def only_permission_exits_0():
    """That goes for replies that no server gives yet too, however much they look like permission."""
    replies = {
        0: ["CLEAR story@4", "SAVED"],
        1: ["REFUSED conflict line 2", "REFUSED denied line 1"],
        3: [f"WAIT story@4 {NINE} lead={NINE}", "CUT story@4 lead=missing", "UNKNOWN", "SAVED unfiled 2"]
        + ["SAVED unchecked", "CLEARED story@4", "NOT CLEAR story@4", "UNSAVED", "HOLD story@4", "RUNS", ""],
    }
    with ThreadPoolExecutor() as pool:
        unanswered = [pool.submit(with_a_stand_in, reply) for reply in [None, "RETRY"]]
        unanswered.append(pool.submit(with_a_stand_in, "CLEAR story@4", key="some stranger's key"))
        for code in replies:
            for reply in replies[code]:
                got = with_a_stand_in(reply)
                assert got == (reply + "\n", code), got
        for each in unanswered:
            assert each.result() == ("", 1), each.result()


def part_of_a_list_is_never_printed():
    """The last page may be empty, if its runs were freed after the page before was sent."""
    run = "story@4 uk post lead=withdrawn"
    recall = lambda second: with_a_stand_in(second, line="RECALL story", first_page=f"RUNS MORE\n{run}")
    assert recall("RUNS") == (f"RUNS\n{run}\n", 3)
    with ThreadPoolExecutor() as pool:
        for got in pool.map(recall, [None, "RETRY", "UNKNOWN", "REFUSED region line 1", "RUNS MORE"]):
            assert got == ("", 1), got


with ThreadPoolExecutor() as checks:
    for check in [checks.submit(only_permission_exits_0), checks.submit(part_of_a_list_is_never_printed)]:
        check.result()
with_the_server()
