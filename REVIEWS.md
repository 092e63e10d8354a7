# Reviews

## 2027-01-09, at 25ba138
One bug was found. No answer was wrong.

### Bug: once enough unrelated material has run, RECALL always gets RETRY
**Input.** On a new server, send `1 FILE flash lead`, `RUN flash@1 uk post` and
`2 WITHDRAW flash * *`. Then add either of these. Nothing in them draws on `flash` or has a ruling.
- 200 live blogs that each grow to 500 entries, one in each revision, and each run just once.
  Revision k of a blog is `N FILE blogB e1=blogB@M/e1 … ek`, where M is its previous revision, which
  supplies all but the last entry. Then send `RUN blogB@N uk post` for its last revision.
- 1,250,000 stories of 19 paragraphs with no sources, each run by 5 outlets. That's about 14 months
  at 3,000 stories a day.

Then send `RECALL flash`.

**The right answer** is `RUNS` and `flash@1 uk post lead=withdrawn`, as it is before they're added.
The ticket for RECALL (7743d1f) asks for a reply within the time limit with 100,000 runs of 20,000
items, and the blogs make only 201 runs of 201 items. Each blog is far inside README.md's limit on
an item's history, and an ASK about one took 0.15 seconds. Nor is this the limit on RECALL that the
owner accepted. That says the work grows with the paragraphs that ran *and draw on the subject*,
and here there's one.

**What it did.** It replied `RETRY` after 5 seconds, with no other caller. It took 0.6 seconds with
20 blogs and 3 with 100, and from 180 on it failed every time. With the stories it took 2 seconds at
500,000, failed at times from 750,000, and failed every time from 1,250,000. A restart didn't help
(tried at 300 blogs, and at 1,750,000 stories). client.py gave up after 18 seconds, with "no answer:
the server is down or busy, or the key is wrong". Nothing removes a run, so the desk has then lost
its kill list for good, even for a one-line alert, while RUN goes on clearing stories.

### For the owner to decide
Each was seen, and is as README.md or NOTES.md describes, but could let a stopped story run.
1. **A mistyped CANCEL silently disarms a later ruling.** `103 CANCEL g 102` gets `SAVED unfiled 2`.
   If `102 WITHDRAW g * *` then arrives, it gets a plain `SAVED`, and `g` is `CLEAR`. With a slip in
   both numbers, as in `1100 CANCEL g 105`, that can be a ruling which the desk hasn't yet given.
   Should the reply say when a ruling arrives already taken back?
2. **A CANCEL of the wrong CORRECT can't be put back as it was.** After `3 CORRECT a`, `4 CANCEL a 3`
   and a corrected `5 FILE a …`, giving the CORRECT again cuts the good revision 5 too. This limit
   is new, and the owner hasn't yet accepted it.
3. **A slow ASK can say CLEAR after a withdrawal is SAVED.** On an item with 1.5 million sources,
   `CLEAR` came 2 seconds after the `SAVED`, since the ASK had begun first. A RUN in the same race
   got `CUT`. Should publishers be told to release only on a RUN?
4. **A FILE whose number is far too high can't be taken back.** After `2000 FILE h p`, the desk's
   `201 CORRECT h` and `202 FILE h p` get a plain `SAVED`, and `ASK h …` gives `CLEAR h@2000`. The
   limit on high numbers is accepted, but CANCEL mends it only for rulings.

The other accepted limits behaved as README.md says. A misspelt outlet, a renamed paragraph and a
lift with too high a number each left a story `CLEAR` after a plain `SAVED`. A log cut short after a
kill lost its last WITHDRAW. An item with 6 million sources got `RETRY`, as did 67 of 100 who asked
at once about a live blog. Publishers sharing a key, and the larger RECALL sizes, weren't tried.

### What else was tried, and held
- A separate model, on 250 random histories with CANCELs, delays, repeats and kills. Every reply to
  DESK, RUN and RECALL agreed with it, and RECALL gave ASK's reasons.
- Odd times (leap seconds, offsets, year 9999), numbers, names, line endings and cuts. Short, missing
  and wrong-role signatures, and empty and oversized datagrams, over IPv6 too.
- RUNs racing with a WITHDRAW and a RECALL. The desk was answered within 0.2 seconds among 400 slow
  ASKs.
- 25 kills among 8 writers, which lost none of 40,866 confirmed datagrams.
- Each data file removed, emptied, halved or with a bit flipped. It refused to start, or sampled
  questions got the right answer or `RETRY`.
- The data folder through a link, replaced while in use, and opened by a second server. Data from the
  build before CANCEL, paging through a dropped region, and a million CANCELs with 64 MB of memory,
  where an ASK about their item got `RETRY` and the desk could still rule.
