# Reviews

## 2027-01-09, at 25ba138
One bug was found. No answer was wrong.

### Bug: once enough unrelated material has run, RECALL always gets RETRY
**Input.** On a new server, send `1 FILE flash lead`, `RUN flash@1 uk post` and
`2 WITHDRAW flash * *`. Then add either of these. Nothing in them draws on `flash` or has a ruling.
- 200 live blogs that each grow to 500 entries, one in each revision, and each run just once.
  Revision k of a blog is `N FILE blogB e1=blogB@M/e1 … ek`, where M is its previous revision, which
  supplies all but the last entry. Then send `RUN blogB@N uk post` for its last revision.
- 1,250,000 stories of 19 paragraphs with no sources, each run by 5 outlets. That's about 14 months
  at 3,000 stories a day.

Then send `RECALL flash`.

**The right answer** is `RUNS` and `flash@1 uk post lead=withdrawn`, as it is before they're added.
The ticket for RECALL (7743d1f) asks for a reply within the time limit with 100,000 runs of 20,000
items, and the blogs make only 201 runs of 201 items. Each blog is far inside README.md's limit on
an item's history, and an ASK about one took 0.15 seconds. Nor is this the limit on RECALL that the
owner accepted. That says the work grows with the paragraphs that ran *and draw on the subject*,
and here there's one.

**What it did.** It replied `RETRY` after 5 seconds, with no other caller. It took 0.6 seconds with
20 blogs and 3 with 100, and from 180 on it failed every time. With the stories it took 2 seconds at
500,000, failed at times from 750,000, and failed every time from 1,250,000. A restart didn't help
(tried at 300 blogs, and at 1,750,000 stories). client.py gave up after 18 seconds, with "no answer:
the server is down or busy, or the key is wrong". Nothing removes a run, so the desk has then lost
its kill list for good, even for a one-line alert, while RUN goes on clearing stories.

### For the owner to decide
Each was seen, and is as README.md or NOTES.md describes, but could let a stopped story run.
1. **A mistyped CANCEL silently disarms a later ruling.** `103 CANCEL g 102` gets `SAVED unfiled 2`.
   If `102 WITHDRAW g * *` then arrives, it gets a plain `SAVED`, and `g` is `CLEAR`. With a slip in
   both numbers, as in `1100 CANCEL g 105`, that can be a ruling which the desk hasn't yet given.
   Should the reply say when a ruling arrives already taken back?
2. **A CANCEL of the wrong CORRECT can't be put back as it was.** After `3 CORRECT a`, `4 CANCEL a 3`
   and a corrected `5 FILE a …`, giving the CORRECT again cuts the good revision 5 too. This limit
   is new, and the owner hasn't yet accepted it.
3. **A slow ASK can say CLEAR after a withdrawal is SAVED.** On an item with 1.5 million sources,
   `CLEAR` came 2 seconds after the `SAVED`, since the ASK had begun first. A RUN in the same race
   got `CUT`. Should publishers be told to release only on a RUN?
4. **A FILE whose number is far too high can't be taken back.** After `2000 FILE h p`, the desk's
   `201 CORRECT h` and `202 FILE h p` get a plain `SAVED`, and `ASK h …` gives `CLEAR h@2000`. The
   limit on high numbers is accepted, but CANCEL mends it only for rulings.

The other accepted limits behaved as README.md says. A misspelt outlet, a renamed paragraph and a
lift with too high a number each left a story `CLEAR` after a plain `SAVED`. A log cut short after a
kill lost its last WITHDRAW. An item with 6 million sources got `RETRY`, as did 67 of 100 who asked
at once about a live blog. Publishers sharing a key, and the larger RECALL sizes, weren't tried.

### What else was tried, and held
- A separate model, on 250 random histories with CANCELs, delays, repeats and kills. Every reply to
  DESK, RUN and RECALL agreed with it, and RECALL gave ASK's reasons.
- Odd times (leap seconds, offsets, year 9999), numbers, names, line endings and cuts. Short, missing
  and wrong-role signatures, and empty and oversized datagrams, over IPv6 too.
- RUNs racing with a WITHDRAW and a RECALL. The desk was answered within 0.2 seconds among 400 slow
  ASKs.
- 25 kills among 8 writers, which lost none of 40,866 confirmed datagrams.
- Each data file removed, emptied, halved or with a bit flipped. It refused to start, or sampled
  questions got the right answer or `RETRY`.
- The data folder through a link, replaced while in use, and opened by a second server. Data from the
  build before CANCEL, paging through a dropped region, and a million CANCELs with 64 MB of memory,
  where an ASK about their item got `RETRY` and the desk could still rule.

## 2027-01-09, a second review, at 42653de
It looked where the first didn't, in the same code, so that review's bug is still open. Two more
bugs were found. No answer was wrong.

### Bug: when outlets with embargoes of their own all run a story, the desk can't withdraw it
**Input.** On a new server, send `1 FILE report p`, `3 FILE story lead=report@1/p`, and for each of
10,000 outlets `N EMBARGO report uk OUTLET 2027-01-01T00:00:00Z`, a time that has passed. Within one
second, as when an embargo ends, each outlet sends `RUN story@3 uk OUTLET`. One that isn't cleared
sends it again after 7 seconds, and tries three times in all, much as client.py does. At the end of
that first second, give client.py `DESK` and `100000 WITHDRAW report * *`.

**The right answer** is a prompt `SAVED`, and an answer for every outlet. With one embargo for `*`
in place of the 10,000, they were all cleared within that second, and the desk got `SAVED` in 0.1
seconds. README.md's limit on a RUN doesn't cover this. It's about an item that draws on very many
others, and this story draws on one paragraph.

**What it did.** client.py gave up on the withdrawal after 21 seconds, with "no answer: the server is
down or busy, or the key is wrong". It hadn't been saved, and once the rush was over,
`ASK story uk o1` gave `CLEAR story@3`. About 8,000 of the outlets gave up too. With 5,000 outlets,
as many as in the ticket for RECALL, the withdrawal took 11 to 12 seconds, and every outlet was
cleared before it took effect. With 2,000 it took 1 second.

### Bug: a short story that quotes a few live blogs always gets RETRY
**Input.** File 10 live blogs of the size that README.md says is tested, with 500 entries and 1,200
revisions. Revision 1 is `1 FILE blogB e0 … e499`, and each later one carries over every entry, as in
`2 FILE blogB e0=blogB@1/e0 … e499=blogB@1/e499`. Then quote one entry of each, by
`2000 FILE roundup q1=blog1@1200/e0 … q10=blog10@1200/e0`. There are no rulings. Start the server
with `STET_MEMORY=2G`, and send `ASK roundup uk post` or `RUN roundup@2000 uk post`.

**The right answer** is `CLEAR roundup@2000`. The story draws on 12,000 sources in all. By the limit
on an item's history that the owner accepted, that takes about 5 MB, and only an item with much over
3 million always gets `RETRY`. The same server clears a whole blog, with 50 times as many, in 0.6
seconds.

**What it did.** It replied `RETRY` every time, with no other caller. With `STET_MEMORY=1G`, 5 blogs
were enough. With no limit set, the 10 took 1.2 GB, which is 100 KB a source where README.md says 400
bytes. A story that quoted 80 blogs, and so had 96,000 sources, took 8 GB and always got `RETRY`
after 5 seconds, even after a restart. The same story was cleared in 0.2 seconds and 80 MB when the
blogs had only the entry that it quoted.

### For the owner to decide
Each was seen, and breaks no rule beyond doubt, but could let a stopped story run or delay its kill.
1. **A repeated RUN can say CLEAR after a withdrawal is SAVED.** On one of those blogs, a RUN that
   was already on file got `CLEAR` half a second after the desk got `SAVED` for `WITHDRAW blog * *`,
   in all four tries. A new run in the same race got `CUT`. The repeat had begun first, and its run
   is on file for RECALL. But releasing only on a RUN, as the first review's third question suggests,
   wouldn't close that gap. Does "RUN never clears while a paragraph that it keeps is restricted"
   rule this out?
2. **An embargo with the wrong year frees a story at once.** After
   `2 EMBARGO jobs * * 2027-01-12T09:00:00Z`, the slip `3 EMBARGO jobs * * 2026-01-12T10:00:00Z` gets
   a plain `SAVED`, and a RUN gets `CLEAR`. A CANCEL mends it only once someone notices. Should the
   reply say when an embargo is already over?
3. **A kill list for a live blog takes minutes.** One of those blogs, with UUIDs for its entries'
   names, was run by 500 outlets and then withdrawn. client.py took 180 seconds over `RECALL blog`,
   and printed nothing until the end. As long a list for an item with no history took half a second.
   The limit that the owner accepted gives the time only for one page. Is this acceptable for a list?
4. **Renaming a region drops its holds.** After `2 WITHDRAW w uk *` and a restart with
   `--regions gb,us`, `ASK w gb x` gives `CLEAR`, and nothing is logged about the rulings on `uk`.
   Should the server warn, or README.md list this as a limit?
5. **README.md doesn't say how to keep the data safe.** A mistyped `--data` starts an empty server,
   with only a logged warning, and a story that's filed again there is `CLEAR`. `DATA_THERE=1`
   prevents that, but README.md doesn't mention it, or backups. Of 12 copies that `cp -a` made of a
   busy server's folder, 8 wouldn't open.

The accepted limit of a shared key is as NOTES.md says: an outlet under embargo got `CLEAR` by naming
one whose embargo was lifted.

### What else was tried, and held
- A new model, on 5 random histories of 1,481 instructions each, with delays, CANCELs and kills. There
  was so little memory and so much other data that each went through over 200 table files. Names
  began with one another, and numbers lay around each power of two. Every ASK, RUN and RECALL agreed
  with it, with `AFTER` too.
- Writes and syncs that failed with EIO or ENOSPC, and failed sends and receives, injected by strace.
  It recovered by itself, lost nothing that was confirmed, and answered the same after a kill.
- One flipped bit in a table file, and then 4.5 million more stories. It logged the damage, named no
  item, and went on saving rulings and runs, though the log warns that writes will stop.
- 40 publishers asking about or running a live blog, with 128 MB to 2 GB of memory. Where it was
  short they nearly all got `RETRY`, but the desk and small questions were answered within 0.1 seconds.
- A RUN at the moment that an embargo ends, SIGTERM while saving, and keys with spaces, commas,
  newlines or accents, or that begin with one another.

A disk that's really full, a clock that's set back, and a machine with several addresses weren't tried.
