#!/usr/bin/env python3
# Runs the built server while thousands of outlets send a RUN at once, and the desk withdraws it.
import select, time
from concurrent.futures import ThreadPoolExecutor
from harness import NOON, PAST, Request, Server, blog, chain, connect, draw, expect, instruct, numbers
from harness import recalled, receive, run_steps


def rush(texts, tries):
    """Publishers send the requests within one second. Those that get RETRY or no reply send them again
    7 seconds later. Returns the replies, with None for each publisher who gave up."""
    requests = [Request(text) for text in texts]
    waiting, replies = {request.tag: request for request in requests}, {}

    # One socket's buffer wouldn't hold all the replies.
    clients = [connect() for _ in range(50)]

    def listen_until(end):
        while len(replies) < len(requests) and time.monotonic() < end:
            for client in select.select(clients, [], [], 0.001)[0]:
                if reply := receive(client, waiting):
                    tag, text = reply
                    if text != "RETRY":
                        replies[tag] = text

    for _ in range(tries):
        began = time.monotonic()
        for n, request in enumerate(requests):
            if request.tag not in replies:
                listen_until(began + n / len(requests))
                clients[n % len(clients)].send(request.datagram)
        listen_until(began + 7)

    for client in clients:
        client.close()
    return [replies.get(request.tag) for request in requests]


def withdraw_in_rush(instruction, requests, tries=3):
    """Gives the instruction at the end of a rush's first second, and returns the publishers' replies."""
    with ThreadPoolExecutor(1) as pool:
        replies = pool.submit(rush, requests, tries)
        time.sleep(1)
        seconds = expect(f"DESK\n{instruction}", "SAVED", within=1)
        print(f"  the desk waited {seconds:.2f} s")
        return replies.result()


def embargo_for_each_outlet(count=10_000):
    outlets = [f"o{k}" for k in range(1, count + 1)]
    instruct(["145 FILE survey p", "146 FILE piece lead=survey@145/p"])
    instruct(f"{1001 + k} EMBARGO survey uk {outlet} {PAST}" for k, outlet in enumerate(outlets))
    instruct([f"11001 EMBARGO survey uk late {NOON}"])

    replies = withdraw_in_rush("11002 WITHDRAW survey * *", [f"RUN piece@146 uk {outlet}" for outlet in outlets])
    assert set(replies) <= {"CLEAR piece@146", "CUT piece@146 lead=withdrawn"}, set(replies)
    cleared = [outlet for outlet, reply in zip(outlets, replies) if reply.startswith("CLEAR")]
    assert {f"piece@146 uk {outlet} lead=withdrawn" for outlet in cleared} <= set(recalled("survey"))
    expect("ASK piece uk o1", "CUT piece@146 lead=withdrawn")

    instruct(["11003 RESTORE survey * *"])
    expect("ASK piece uk o1", "CLEAR piece@146")
    expect("ASK piece uk late", f"WAIT piece@146 {NOON} lead={NOON}")
    expect("RECALL survey", "RUNS")


def rulings_for_each_outlet(count=10_000):
    """Whatever the desk has ruled for the other outlets, each gets its own answer."""
    outlets, lines, answers = [f"o{k}" for k in range(count)], [], []
    instruct(["1 FILE report p q", "2 FILE story lead=report@1/p", f"3 EMBARGO report * * {NOON}"])
    for outlet in outlets:
        where = f"{draw.choice(['report', 'report/p'])} {draw.choice(['uk', '*'])} {outlet}"
        first = next(numbers)
        rulings, answer = draw.choice([
            ([f"EMBARGO {where} {PAST}"], "CLEAR story@2"),
            ([f"WITHDRAW {where}", f"LIFT {where}", f"RESTORE {where}"], "CLEAR story@2"),
            ([f"WITHDRAW {where}", f"LIFT {where}", f"CANCEL report {first}"], "CLEAR story@2"),
            ([f"LIFT {where}", f"CANCEL report {first}"], f"WAIT story@2 {NOON} lead={NOON}"),
            ([f"LIFT report us {outlet}", f"LIFT report/q uk {outlet}"], f"WAIT story@2 {NOON} lead={NOON}"),
        ])
        lines += [f"{first} {rulings[0]}"] + [f"{next(numbers)} {ruling}" for ruling in rulings[1:]]
        answers.append(answer)
    instruct(lines)

    replies = withdraw_in_rush(f"{next(numbers)} WITHDRAW story * *", [f"RUN story@2 uk {outlet}" for outlet in outlets])
    for outlet, reply, answer in zip(outlets, replies, answers):
        assert reply in [answer, "CUT story@2 lead=withdrawn"], f"{outlet} got {reply}"


def rush_on_slow_story(item, number, count):
    """It's too slow to judge for so many at once, so they may get RETRY. The desk still gets through."""
    requests = [f"RUN {item}@{number} uk o{k}" for k in range(count)]
    withdraw_in_rush(f"{next(numbers)} WITHDRAW {item} * *", requests, tries=1)


def slow_stories():
    instruct(blog("blog", 200))
    instruct(chain(20_000))
    instruct(["1 FILE moved p"] + [f"{n} EMBARGO moved * * {PAST}" for n in range(2, 10_000)])
    for item, number in [("blog", 200), ("c20000", 20_000), ("moved", 1)]:
        # A few hundred can be judged in time, and so crowd the saves. More crowd the judging.
        for count in [draw.randrange(20, 500), 12_000]:
            rush_on_slow_story(item, number, count)
            instruct([f"{next(numbers)} RESTORE {item} * *"])


with Server(log=open("log", "w"), STET_MEMORY="2G"):
    run_steps(embargo_for_each_outlet, rulings_for_each_outlet, slow_stories)
