# May This Story Run

This is a UDP server that tells a newswire's publishers whether a story may be published now.

Stories often reuse material that was supplied under an embargo, or that's later corrected or withdrawn. The news *desk* tells the server which paragraphs each item has and which earlier paragraphs they draw on, and gives it each embargo, lift, correction and withdrawal. Just before release, a *publisher* asks about an item, for its region and outlet. The server follows the item's sources, and answers with permission, the earliest release time, or the paragraphs that would have to be removed. It also records what publishers have run, so that it can tell the desk who needs a kill notice. It never sees an item's text.

## An example
You need `stet`, Python 3 and `openssl`. Run these commands in one shell, in this folder, before it has a folder named data. The lines that begin with `#` show what's printed.

Build the server and start it, with one key for the desk and another for the publishers. It also logs that it has no data yet and no backup, which [Keeping the data](#keeping-the-data) explains.

    stet build
    export DESK_KEY=$(openssl rand -hex 16) PUBLISHER_KEY=$(openssl rand -hex 16)
    tmp/main --listen 127.0.0.1:7400 --data data --regions uk,us,jp &
    # ready

client.py signs a request, sends it and prints the reply. These functions use it for the four kinds of request.

    desk() { KEY=$DESK_KEY ./client.py 127.0.0.1:7400 DESK "$@"; }
    ask() { KEY=$PUBLISHER_KEY ./client.py 127.0.0.1:7400 "ASK $*"; }
    run() { KEY=$PUBLISHER_KEY ./client.py 127.0.0.1:7400 "RUN $*"; }
    recall() { KEY=$DESK_KEY ./client.py 127.0.0.1:7400 "RECALL $*"; }

The desk numbers its instructions. It files a report with two paragraphs, and puts one of them under embargo. Then it files a story whose `lead` draws on that paragraph. `report@1` is the revision of the report that instruction 1 filed.

    desk '1 FILE report summary figures' '2 EMBARGO report/figures * * 2099-03-01T12:00:00Z'
    # SAVED
    desk '3 FILE story lead=report@1/figures context=report@1/summary quote'
    # SAVED

An outlet named `post` asks about the story in the uk, and has to wait because of the lead. Once the desk lifts the embargo there, the story is clear.

    ask story uk post
    # WAIT story@3 2099-03-01T12:00:00.000Z lead=2099-03-01T12:00:00.000Z
    # (exit code 3)
    desk '4 LIFT report/figures uk *'
    # SAVED
    ask story uk post
    # CLEAR story@3

To publish, an outlet sends a RUN, which checks again and records that the story ran. In the us, where the embargo still holds, the `times` runs a cut version.

    run story@3 uk post
    # CLEAR story@3
    run story@3 us times WITHOUT lead context
    # CLEAR story@3

The desk now corrects the report's summary. The story can no longer run whole, and a RECALL says who has already run the wrong text.

    desk '5 CORRECT report/summary' '6 FILE report summary figures'
    # SAVED
    ask story us post
    # CUT story@3 lead=2099-03-01T12:00:00.000Z context=corrected
    # (exit code 3)
    recall report
    # RUNS
    # story@3 uk post context=corrected
    # (exit code 3)

The desk is warned when it names an item that isn't on file, and it can take back a ruling by its number. The last command stops the server.

    desk '7 WITHDRAW stroy * *'
    # SAVED unfiled 2
    # (exit code 3)
    desk '8 CANCEL stroy 7' '9 CANCEL report 5'
    # SAVED
    recall report
    # RUNS
    kill $!

## What's proved, in short
Stet's compiler proves these rules for every input, about the answers that the server works out:
- An item is cleared exactly when it's on file with all its sources, and nothing in it or behind it is embargoed, withdrawn or corrected. Otherwise the release time is the earliest one, and just the right paragraphs are listed.
- A lift for one region or outlet changes nothing for another, and a late or repeated instruction never undoes a newer one.
- After a CANCEL, the same paragraphs are restricted as if its ruling had never been given.
- A RUN is cleared only once it's recorded, and a RECALL skips no recorded run that its subject has stopped.
- Only a request that passed the check against the desk's key can save an instruction or list runs.

Other things are only tested. The main ones are reading requests and writing replies as text, that a good request gets an answer at all, that what was confirmed survives races and crashes, the server's speed and memory, and client.py. [What's proved](#whats-proved) has both lists in full. No proof protects against a mistake in what the desk sends, so read [the slips that can let a stopped story run](#slips-that-can-let-a-stopped-story-run) too.

## A map of the source
| Where | What it does |
|-|-|
| src/main.stet, startup.stet | They read the settings, open the data and build its indexes. |
| src/inbox.stet, talk.stet, replies.stet, signatures.stet | They receive datagrams, keep the deadlines, and check and make signatures. |
| src/protocol.stet | It reads requests and words replies. |
| src/requests.stet | It carries out ASK, RUN, RECALL and DESK. **Start here.** |
| src/items.stet, rulings.stet, runs.stet | They define what's saved. |
| src/state.stet, indexes.stet, unfiled.stet | They hold the saved tables, and find what isn't on file. |
| src/clearance.stet, sources.stet, history.stet, standing.stet | They work out an answer, by following the sources and the rulings on each. |
| src/permits.stet | It judges a RUN, and checks it again as it's saved. |
| src/recall.stet, src/recall/ | They find the runs for a RECALL. The top of recall.stet says how they fit together. |
| src/promises.stet, guarantees.stet | They define "restricted" for the proofs, and prove that it keeps the rules. |
| src/main.tests | It tests the whole server, on a simulated network, disk and clock. |
| src/model.tests, random_desk.tests, agreement.tests | They compare the server with a slow, plain model. |
| test/, slow/ | These scripts run the built server, and harness.py has their helpers. |

NOTES.md has the rules that a change has to keep, and AGENTS.md says how to check one.

## Running it
The server needs the three flags in the example, and two different keys of at least 16 bytes each, in `DESK_KEY` and `PUBLISHER_KEY`. It prints `ready` once it's listening.

client.py exits 0 for `CLEAR` and a plain `SAVED`, so `run story@3 uk post && publish` is safe. It exits 3 for `WAIT`, `CUT`, `UNKNOWN` and `SAVED unfiled`, and 1 for a refusal or no answer.

For a `RECALL` it fetches every page, and prints `RUNS` once and then all the lines. It exits 0 if there are none, and 3 if there are some or the subject is `UNKNOWN`. If any page can't be had, it prints none of the list and exits 1.

### Keeping the data
- **Set `DATA_THERE=1` after the first start.** The server then refuses to start if its data is missing. Without that, a mistyped `--data` starts an empty server, where a story that's filed again is `CLEAR`.
- **Decide how to back it up.** At each start, a line in the log says `backup: the server doesn't know of any backup outside this machine`. Nothing is wrong, but the server makes no backups itself, and the line asks you to do one of two things.
  - Use Stet's backup tool. After `stet release --verify`, `stet deploy backup` writes out/backup, which can copy a running server's data. Send the copies to another machine with `out/backup send`, and set `BACKUP_SENT` to the folder where that writes its receipt. The server then warns if there's no receipt, or if the newest backup is over 26 hours old. The tool needs a full copy of Stet, and hasn't been tried with this server.
  - Or set `BACKUP_SENT=none`, if you make backups some other way or need none. That only removes the line.
- **Don't copy a running server's folder as a backup.** Most such copies won't open. Stop the server first.
- **Data from any earlier build still opens.** The first start indexes it before printing `ready`, which took 6 seconds for 200 live blogs, 300,000 stories and as many rulings. If that can't finish, as on a full disk, the server logs a warning and gives the same answers more slowly, and goes on with it at the next start. A build from before the indexes won't open the data afterwards, so keep a copy if you may go back.
- **The data is private.** The machine's other users can't read its files, and no item's name or key is logged.

## The protocol
A request is one datagram of text, of up to 65,507 bytes, `SIGNATURE TAG REQUEST`, and its reply is `SIGNATURE TAG REPLY` and a newline.
- The tag is up to 32 letters, digits, `-` or `_`. Use a fresh one for each question, so that an old answer can't be taken for a new one.
- A request's signature is the HMAC-SHA-256, in hex, of everything after the first space. A reply's uses the same key, and covers the request's signature, a space, and everything after its own first space.
- A datagram without a good signature and tag gets no reply.
- Nothing is encrypted, and a signature never expires. Anyone who has captured a request can send it again and be answered, so keep the server on a network that you trust.
- After `RETRY` or silence, send the request again. That's always safe, though instructions or a run may already have been saved.
- `REFUSED reason line N` means that nothing was done. The reasons are `syntax`, `name`, `number`, `region`, `time`, `paragraphs`, `source`, `denied` and `conflict`, which src/protocol.stet explains.

A name has up to 64 lower-case letters, digits, `-`, `_`, `.` or `:`. A region has to be one of `--regions`. Times are in RFC 3339.

### Asking
`ASK item@revision region outlet` may be signed with either key. Name the revision that you're about to publish. With just `item`, the answer is for the latest one that the server has, which may not be yours.

| Reply | Meaning |
|-|-|
| `CLEAR item@revision` | It may run now. Nothing else is permission. |
| `WAIT item@revision time paragraph=time …` | It may run whole at that time, or now without those paragraphs. |
| `CUT item@revision paragraph=why …` | Waiting won't clear it, and it may run now only without those paragraphs. `why` is a time, `withdrawn`, `corrected`, or `missing` for a source that hasn't been filed. |
| `UNKNOWN` | No such revision has been filed. |

The desk can change a release time, so ask again when it comes. An ASK can be out of date by the time it's answered, so release only on a RUN.

### Recording a run
`RUN item@revision region outlet` may be signed with either key. To run a cut version, add `WITHOUT paragraph …`. The reply is ASK's, judged only on the paragraphs that are kept. `CLEAR` means that the run is on disk, and any other reply but `RETRY` records nothing. ASK never records anything.

A run is known by its revision, region and outlet. Another RUN of it is judged afresh, and is stopped by whatever would stop a first one, even a ruling that's saved while it's being judged. If it's cleared, it adds the paragraphs that it kept. Nothing removes a run or its paragraphs.

A missing `@revision`, or `WITHOUT` with no names, is refused as `syntax`. Leaving out a paragraph that the revision lacks, one twice, or all of them is refused as `paragraphs`.

### Recalling
`RECALL subject` has to be signed with the desk's key, and changes nothing. A subject is `item` or `item/paragraph`, in any revision. A paragraph that ran is *hit* if it is, or draws on however indirectly, a paragraph of the subject that's restricted now for that run's region and outlet.

| First line | Meaning |
|-|-|
| `RUNS` | Each run with a hit paragraph follows on its own line, as `item@revision region outlet paragraph=why …`. |
| `RUNS MORE` | As many of those lines as fit follow. For the rest, send `RECALL subject AFTER item@revision region outlet`, with the last line's run. |
| `UNKNOWN` | The subject isn't on file. |

A line has only the hit paragraphs, in the revision's order, each with the time or reason that ASK would give it. Lines are sorted by item, revision, region and outlet, with names by their bytes and revisions by number. The place after `AFTER` needn't be a run. Each reply is judged at one moment, so a run drops off the list once a lift, a restoration, a CANCEL or the clock frees it.

### Instructing
`DESK` has to be signed with the desk's key, and is followed by an instruction on each line. They're saved together or not at all, and a reply that begins with `SAVED` means that they're on disk. So send an item's embargoes in the same datagram as the item.

| Reply | Meaning |
|-|-|
| `SAVED` | They're saved, and all that their rulings and CANCELs name is on file. |
| `SAVED unfiled line …` | They're saved, but the rulings or CANCELs on those lines name something that isn't on file. Either it's misspelt, or it's still on the way. |

Lines are in ascending order, and `DESK` is line 1, as for `REFUSED`. An item is on file if it has any revision, and a paragraph if any revision of its item has it. A CANCEL is listed if its item has no ruling with that number, whether or not the item is on file. That's judged once the whole datagram is saved, and afresh for a repeat.

Each begins with a number, which the desk makes higher for each instruction that it gives. Gaps are fine. It's those numbers that say which is newer, and never the order of arrival. A number is refused as a `conflict` only if a different instruction about the same item has it.

| Instruction | Effect |
|-|-|
| `N FILE item paragraph paragraph=source,source …` | Files revision N, with up to 500 paragraphs. A source is `item@revision/paragraph`, from a revision below N. |
| `N EMBARGO subject region outlet time` | Holds the subject until that time, in place of its older embargo there. |
| `N LIFT subject region outlet` | Ends the subject's own embargo there. Those of its sources remain. |
| `N WITHDRAW subject region outlet` | Stops the subject there until it's restored. |
| `N RESTORE subject region outlet` | Ends its withdrawal there. |
| `N CORRECT subject` | Says that its text is wrong in every revision below N. Follow it with a FILE. |
| `N CANCEL item M` | Takes back the item's ruling number M, which has to be below N. |

A subject is `item` or `item/paragraph`, and `*` is every region or outlet. An embargo or a withdrawal covers every revision, so a paragraph has to keep its name from one to the next.

Embargoes and lifts are one matter, and withdrawals and restorations another. Where rulings on one matter overlap:
- Among those on one subject, the newest that reaches the region and outlet counts.
- A ruling on a whole item never ends or shortens a paragraph's own embargo or withdrawal. Only a newer one that names the paragraph does. Where the item's is the newer, both apply, and the stricter decides.
- A paragraph's ruling overrides its item's older ones, so one paragraph can be released early.

A *ruling* is an EMBARGO, LIFT, WITHDRAW, RESTORE or CORRECT. Once one is taken back, ASK, RUN and RECALL answer as if it had never been given, so whatever it had ended or replaced applies again. Runs that were recorded stay recorded. A CANCEL names just the item, even if the ruling was on one of its paragraphs. Taking a ruling back twice does no harm, and a FILE or a CANCEL can't be taken back.

## Limits

### Slips that can let a stopped story run
- **A slow ASK can be out of date.** It answers for the moment that it began, so it can say `CLEAR` seconds after the desk was told that a withdrawal is `SAVED`. Publishers should release only on a RUN.
- **An embargo with a past time** frees its subject at once, and gets a plain `SAVED`. So a slip in the year ends the embargo that it replaces.
- **A misspelt outlet.** Any name will do for an outlet, so a ruling that misspells one gets a plain `SAVED`, and does nothing for the outlet that was meant.
- **A renamed paragraph.** One that's filed again under a new name escapes its own embargo or withdrawal, unless it gives the old one as a source.
- **A renamed region.** The server can't know that gb is what uk was, so an embargo or a withdrawal in uk holds nothing in gb until the desk gives it again. At each start, soon after `ready`, the server logs a warning that names each region which `--regions` lacks and which a saved EMBARGO or WITHDRAW names, even one since ended or taken back. It names no item.
- **A number that's far too high** overrules later instructions until the desk goes past it, which it can't after the largest, 2⁶³ − 1. A ruling with any other number can be taken back, by a CANCEL with a higher one.
- **A FILE numbered far too high** stays the latest revision, and can't be taken back. It's mended only by a CORRECT and a FILE with higher numbers.
- **A mistyped CANCEL can take back a later ruling.** The CANCEL gets `SAVED unfiled`, but a ruling on that item that arrives later with that number gets a plain `SAVED`, and does nothing.
- **A CANCEL of the wrong ruling** is mended only by giving that ruling again. It's then the newest, so a CORRECT also covers the revisions that were filed in between.
- **A log that's cut short after a crash.** If something truncates the store's log before the server starts again, its last confirmed save can be dropped with only a logged warning, since that looks like a write that never finished.
- **A mistyped `--data`** starts an empty server, unless `DATA_THERE=1` is set.

### Limits on size
A request that takes over 5 seconds or runs out of memory gets `RETRY`, so none of these gives a wrong answer.

- **The size of an item's history.** Each question follows all of it afresh, at up to a million sources a second between all the publishers who are asking. So an item with much over 3 million always gets `RETRY`, and so do most of 100 who ask at once about a blog that grew to 500 entries, one in each revision. Each question also takes about 400 bytes a source, so set `STET_MEMORY`. A ruling on a paragraph that isn't on file is checked against the whole history too, which is several times faster. If that check can't finish, the ruling is saved and in force, but the reply is `RETRY`.
- **Paragraphs that a story doesn't use** take no memory, but still take time, since each revision that it draws on is read whole. Quoting one entry from a blog of 500 entries and 1,200 revisions costs 0.04 seconds. A story that quoted 10 such blogs took 0.4 seconds and 60 MB, one with 80 took 3.4 seconds and 95 MB, and one with 120 got `RETRY`.
- **A RUN of an item that draws on very many others.** Its save checks their rulings once more, and the desk's instructions wait for that. It took 0.1 seconds for 50,000 items, and the desk waited up to 0.3 seconds among 25 such RUNs.
- **A rush of publishers** doesn't hold up DESK or RECALL, which have a line of their own. When 10,000 outlets with embargoes of their own ran a story within a second, all were answered at their first try, and the desk within 0.1 seconds. If a story is too slow to judge for so many, they get `RETRY`, and other publishers wait behind them. The line goes by a datagram's wording, so someone who floods the server with forged DESKs can still crowd it.
- **The size of a RECALL.** Each page is worked out afresh, and its cost depends on how much draws on the subject.
  - Other material doesn't slow it, or at worst about doubles its time. An alert's run was listed within a second beside 200 live blogs and 1,250,000 stories.
  - With 100,000 runs of 20,000 items that each draw on the subject, a page took under a second.
  - The work grows with the paragraphs that ran and draw on the subject without being hit. Two million took 2 seconds and 900 MB, and ten million got `RETRY`.
  - It's slower where those items have rulings of their own. A history in which every step has a ruling or several sources is followed again for each outlet that a ruling names.
  - A revision is read whole if any of its paragraphs draws on the subject. The subject's own revisions are kept whole in memory, and so is any other that's needed many times.
- **A long blog's kill list can take minutes,** since each of its pages follows the whole blog again. One that 500 outlets had run took 3 minutes, and client.py prints nothing until it has them all.
- **Very many CANCELs.** They're held in memory as well as on disk. With a million, the server started in 40 MB.

## What's proved
A paragraph is *restricted* if it's unknown, embargoed, withdrawn or corrected, or if one of its sources is restricted. src/promises.stet defines that from the saved instructions, leaving out the rulings that have been taken back.

These rules are about the answer that the server works out. Reading the request and writing the answer as text are only tested, and any request may get `RETRY` or no reply.

The server finds rulings and sources through indexes of its own, and the rules below take it that those agree with the instructions. That's proved too: it's true of a new data folder and of one from before the indexes, and every save keeps it true. Building them changes no instruction or run.

**Answers**
- An item is cleared exactly when none of its paragraphs is restricted, so never while anything along any chain of its sources is. Otherwise the release time is the earliest one, and the paragraphs listed are exactly the restricted ones.
- While a paragraph's own embargo or withdrawal stands, nothing that draws on it is cleared, whatever is ruled about its whole item.
- The reason given for cutting a paragraph is true of it, or of something that it draws on.
- A reply begins with `CLEAR` only if that was the answer when the server began on the question, by its own clock. So a slow ASK can say `CLEAR` after the desk has been told that a withdrawal is `SAVED`.

**Instructions**
- A reply that begins with `SAVED` is sent only once the store has accepted a single change that records every instruction of the datagram, and nothing else. Recording them fails only if a different instruction about the same item has one of their numbers.
- `SAVED unfiled` lists, in order, exactly the rulings whose subjects aren't on file and the CANCELs whose rulings aren't. The reply is a plain `SAVED` only if there are none. That check comes after the save, so it can't stop one.
- No save changes or removes an earlier instruction. Each save checks that too.
- A lift or any other ruling for one region or outlet changes nothing that's restricted for another.
- Repeated instructions change nothing, and two datagrams that are both saved restrict the same things whichever arrives first.
- A ruling that arrives late changes nothing for a paragraph, if newer rulings have already replaced it for that paragraph and for each source that it touches, however deep.
- While the desk's newest ruling on a matter stops a paragraph, nothing that draws on it is cleared.

**Taking back a ruling**
- After a CANCEL, it's as if its ruling had never been given: the same paragraphs are restricted, for as long and for the same reasons, and the same ones are hit.
- A ruling that has been taken back restricts and frees nothing if it arrives late, or again. So a CANCEL that names no ruling changes no answer yet, but takes back a ruling on that item that later arrives with that number.
- A CANCEL frees nothing unless it names an embargo, a withdrawal or a correction.
- CANCELs leave every revision and every run as it was.

**Runs**
- A RUN's answer is right in the same ways, for the paragraphs that it keeps. It's `CLEAR` only once the store has accepted a change that leaves them all on file as run, even for a repeat. A RUN that gets `WAIT`, `CUT` or `UNKNOWN` records nothing, and nor does ASK or RECALL.
- No paragraph that a run keeps is restricted at the moment of that change, whatever the desk has saved since it was judged. So a repeat is stopped just as a first RUN is.
- Recording a run adds just the paragraphs that it kept. It changes no instruction, and nothing about what's restricted. No save removes a run or its paragraphs, and each save checks that too.

**Recalls**
- A page lists only runs with a hit paragraph, in order. Each has exactly its paragraphs that ran and are hit, with their release times or true reasons.
- A page skips no such run. Any that it leaves out is at or before the place given with `AFTER`, or else the page says `RUNS MORE` and the run comes after its last line.
- If a ruling stops a paragraph of the subject, all that draws on it is hit. Nothing that may run is hit.
- The reply is a bare `RUNS` only if the list is empty, and there's a list only if the subject is on file.

**Dropped regions**
- The regions found for the warning are exactly those that `--regions` lacks and a saved EMBARGO or WITHDRAW names. Logging them is only tested.

**Signatures**
- Instructions are saved, and runs are listed, only if their message passed the check against the desk's key. Nothing is sent except in reply to a datagram that passed with one of the two keys.

### Where the proofs stop
- They take the libraries' word that tables hold what was put in them, that a change is on disk, whole, when the store accepts it, and that an HMAC is checked correctly.
- Of a reply's text, they cover only its first word, whether anything follows `SAVED` or `RUNS`, and whether that's `MORE`. They don't cover how its times, names and line numbers are written.
- They don't say that a good request gets an answer. That its signature and wording are accepted is only tested. The search for an answer isn't proved to end, but it's stopped after 5 seconds, and checks as it runs that each source is older than what draws on it.

### What's only tested
- Reading requests, loading the keys, and the rest of a reply's wording and its signature. Random requests have to read back as they were written.
- That a question sees every instruction that was confirmed before it was asked, as does the check for unfiled subjects, and that those survive races, crashes and power failures.
- That a RUN and a RECALL see every confirmed instruction and run, so that a RUN which races with a ruling is either stopped or on the desk's list, and that runs survive crashes and power failures.
- Which cuts are refused, that a RUN isn't stopped for a ruling that doesn't reach it, that it can't use the store's reserve, and that a repeat is answered when there's no room to save.
- That a page is as full as a datagram allows, that `AFTER` goes by the order of the lines, that paragraphs are in the revision's order, and that one with several reasons is given the same one as by ASK.
- That after a CANCEL, a paragraph with several reasons is given the same one as if the ruling had never been given, and that a CANCEL is refused unless it names a number below its own.
- That a stuck save gets `RETRY` at 5 seconds, and that rulings and CANCELs are still saved when there's no room for items. A question has the same deadline, as does the check for unfiled subjects, but one that long has only been tried by hand.
- That a request gets `RETRY` if it runs out of memory or meets a damaged file.
- That the desk gets through a rush of publishers, that unrelated material doesn't slow a RECALL, and that a story which quotes live blogs fits in little memory. slow/full_size.py has the last two at full size, and is run by hand.
- That a data folder from before the indexes opens. Killing the server while it indexes one has only been tried by hand.
- client.py, and its exit code for each kind of reply.
- That the saved files are private, and that no name or key is logged.
- Size: the built server is run on the largest datagrams, a chain of 50,000 sources, an item with 30,000 revisions and as many rulings, a live blog of 500 entries and 1,200 updates, and 2,000 misspelt rulings on those last two. Wide revisions mustn't take much longer than narrow ones with as many sources. RECALL is run on 100,000 runs of 20,000 items, with a ruling for each outlet and then a CANCEL of nearly all of those, and on the longest lines, the chain and a live blog. Neither it nor a RUN of that blog may hold up the desk.

The tests also compare answers, their reasons, the lines reported as unfiled and each page of a RECALL with a plain model, after each delivery of randomly delayed and repeated instructions, CANCELs among them, and with the indexes whole, half built or missing.
