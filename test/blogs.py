#!/usr/bin/env python3
# Runs the built server, with little memory, on short stories that quote long live blogs. To be
# quick, the blogs and the memory are both a quarter of what slow/full_size.py has.
from harness import Server, blog, draw, expect, instruct, numbers, run_steps

BLOGS, REVISIONS = [f"long{n}" for n in range(1, 11)], 300


def roundup(revision=REVISIONS):
    """A story quotes the first entry of each blog, as it stood in that revision."""
    quotes = " ".join(f"q{n + 1}={item}@{revision}/e0" for n, item in enumerate(BLOGS))
    instruct([f"15202 FILE roundup {quotes}"])
    expect("ASK roundup uk post", "CLEAR roundup@15202")
    expect("RUN roundup@15202 uk post", "CLEAR roundup@15202")
    instruct(["15203 CORRECT long3/e0"])
    expect("ASK roundup uk post", "CUT roundup@15202 q3=corrected")
    expect("RECALL long3", "RUNS\nroundup@15202 uk post q3=corrected")


def any_few_quotes(stories=3):
    """However a story comes by a few entries of each blog, no request needs room for all the rest."""
    for n in range(stories):
        quotes = [f"{item}@{REVISIONS - draw.randrange(20)}/e{e}" for item in BLOGS for e in draw.sample(range(1, 500), draw.randint(1, 4))]
        draw.shuffle(quotes)

        # Some come by way of other stories.
        for at in draw.sample(range(len(quotes)), 5):
            number = next(numbers)
            instruct([f"{number} FILE brief{n} p={quotes[at]}"])
            quotes[at] = f"brief{n}@{number}/p"

        # Each paragraph has a source in the tip too, so a RECALL of that has to follow them all.
        width, tip, number = draw.choice([1, 3, 40]), next(numbers), next(numbers)
        paragraphs = {f"p{at}": ",".join(quotes[at : at + width]) for at in range(0, len(quotes), width)}
        words = " ".join(f"{name}=tip{n}@{tip}/p,{sources}" for name, sources in paragraphs.items())
        instruct([f"{tip} FILE tip{n} p", f"{number} FILE story{n} {words}"])
        expect(f"ASK story{n} uk post", f"CLEAR story{n}@{number}")
        expect(f"RUN story{n}@{number} uk post", f"CLEAR story{n}@{number}")

        instruct([f"{next(numbers)} WITHDRAW tip{n} * *"])
        hit = " ".join(f"{name}=withdrawn" for name in paragraphs)
        expect(f"RECALL tip{n}", f"RUNS\nstory{n}@{number} uk post {hit}")


if __name__ == "__main__":
    with Server():
        for item in BLOGS:
            instruct(blog(item, REVISIONS))

    with Server(STET_MEMORY="256M"):
        run_steps(roundup, any_few_quotes)
