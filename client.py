#!/usr/bin/env python3
"""Usage: KEY=... client.py HOST:PORT LINE...

Sends the lines as one signed request, and prints the reply. The exit code is 0 for CLEAR and a
plain SAVED. It's 3 for WAIT, CUT, UNKNOWN and SAVED unfiled, and 1 for a refusal or no answer.

For a RECALL it fetches every page, and prints RUNS and then all the lines. The exit code is 0 if
there are none, 3 if there are some or the subject is UNKNOWN, and 1 if any page can't be had.
"""
import hmac, os, secrets, socket, sys, time


def sign(message):
    return hmac.new(os.fsencode(os.environ["KEY"]), message, "sha256").hexdigest().encode()


def try_once(address, request):
    """Returns the reply, or None if none came in time."""
    tag = secrets.token_hex(8).encode()
    message = tag + b" " + request
    signature = sign(message)
    family = socket.AF_INET6 if ":" in address[0] else socket.AF_INET
    with socket.socket(family, socket.SOCK_DGRAM) as client:
        client.settimeout(6)
        client.sendto(signature + b" " + message, address)
        try:
            reply_signature, _, reply = client.recv(65535).partition(b" ")
        except socket.timeout:
            return None
    if not hmac.compare_digest(reply_signature, sign(signature + b" " + reply)):
        return None
    return reply[len(tag) + 1 :].decode().rstrip()


def send(address, request):
    for _ in range(3):
        reply = try_once(address, request.encode())
        if reply not in (None, "RETRY"):
            return reply
        time.sleep(1)

    sys.exit("no answer: the server is down or busy, or the key is wrong")


def all_runs(address, subject, reply):
    """Returns the lines of this page and of all that follow it. Part of a list is never returned."""
    runs = []
    while True:
        heading, *lines = reply.split("\n")
        runs += lines
        if heading == "RUNS":
            return runs
        if heading != "RUNS MORE" or not lines:
            sys.exit(f"a page couldn't be had: {heading}")
        reply = send(address, " ".join(["RECALL", subject, "AFTER", *lines[-1].split()[:3]]))


def exit_code(reply):
    if reply == "SAVED" or reply.startswith("CLEAR "):
        return 0
    return 1 if reply.startswith("REFUSED") else 3


if len(sys.argv) < 3 or "KEY" not in os.environ:
    sys.exit(__doc__)

host, _, port = sys.argv[1].rpartition(":")
address = (host.strip("[]"), int(port))
request = "\n".join(sys.argv[2:])
reply = send(address, request)
words = request.split()
if words[:1] == ["RECALL"] and reply.startswith("RUNS"):
    runs = all_runs(address, words[1], reply)
    print("RUNS", *runs, sep="\n")
    sys.exit(3 if runs else 0)

print(reply)
sys.exit(exit_code(reply))
