#!/usr/bin/env python3
# Publishers write `client.py … && publish`, so its exit code has to be as safe as the reply. The
# test runner sets PROGRAM and PORT.
import os, subprocess

CLIENT = os.path.join(os.path.dirname(__file__), "..", "client.py")
ADDRESS = "127.0.0.1:" + os.environ["PORT"]
DESK_KEY, PUBLISHER_KEY = "the desk's secret key", "the publishers' secret key"
NINE = "2099-03-01T09:00:00.000Z"


def expect(key, lines, reply, code):
    ran = subprocess.run([CLIENT, ADDRESS, *lines], env={**os.environ, "KEY": key}, capture_output=True, text=True)
    assert (ran.stdout, ran.returncode) == (reply + "\n", code), ran


def with_the_server():
    command = [os.environ["PROGRAM"], "--listen", ADDRESS, "--data", "data", "--regions", "uk,us,jp"]
    keys = {"DESK_KEY": DESK_KEY, "PUBLISHER_KEY": PUBLISHER_KEY}
    with subprocess.Popen(command, env={**os.environ, **keys}, stdout=subprocess.PIPE) as server:
        try:
            assert server.stdout.readline() == b"ready\n"
            filed = ["1 FILE jobs summary", f"3 EMBARGO jobs us * {NINE}", "4 FILE story lead=jobs@1/summary"]
            expect(DESK_KEY, ["DESK", *filed, "10 FILE trial lead name"], "SAVED", 0)
            expect(PUBLISHER_KEY, ["ASK story uk post"], "CLEAR story@4", 0)
            expect(PUBLISHER_KEY, ["ASK story us post"], f"WAIT story@4 {NINE} lead={NINE}", 3)
            misspelt = ["30 WITHDRAW trail * *", "31 WITHDRAW trial/lead jp *", "32 CORRECT trial/nmae"]
            expect(DESK_KEY, ["DESK", *misspelt], "SAVED unfiled 2 4", 3)
            expect(PUBLISHER_KEY, ["ASK trial jp post"], "CUT trial@10 lead=withdrawn", 3)
            expect(PUBLISHER_KEY, ["ASK nothing uk post"], "UNKNOWN", 3)
            expect(PUBLISHER_KEY, ["ASK story gb post"], "REFUSED region line 1", 1)
        finally:
            server.kill()


with_the_server()
