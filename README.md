# May This Story Run

A UDP server that says whether a news item may be published in a region, by an outlet, now. It follows the item's sources paragraph by paragraph, and applies the desk's embargoes, lifts, corrections and withdrawals. It answers with permission, the earliest release time, or the paragraphs that would have to be removed. It never sees an item's text.

## Running it
Build it with `stet build`. It needs two different keys, of at least 16 bytes each.

    export DESK_KEY=$(openssl rand -hex 16) PUBLISHER_KEY=$(openssl rand -hex 16)
    tmp/main --listen 127.0.0.1:7400 --data data --regions uk,us,jp &

Once it prints `ready`, client.py can talk to it:

    desk() { KEY=$DESK_KEY ./client.py 127.0.0.1:7400 DESK "$@"; }
    ask() { KEY=$PUBLISHER_KEY ./client.py 127.0.0.1:7400 "ASK $*"; }

    desk '1 FILE report summary figures' '2 EMBARGO report/figures * * 2099-03-01T12:00:00Z'
    # SAVED
    desk '3 FILE story lead=report@1/figures context=report@1/summary quote'
    # SAVED
    ask story uk post
    # WAIT story@3 2099-03-01T12:00:00.000Z lead=2099-03-01T12:00:00.000Z
    desk '4 LIFT report uk *'
    # SAVED
    ask story uk post
    # CLEAR story@3
    desk '5 CORRECT report/summary' '6 FILE report summary figures'
    # SAVED
    ask story us post
    # CUT story@3 lead=2099-03-01T12:00:00.000Z context=corrected

## The protocol
A request is one datagram of text, `SIGNATURE TAG REQUEST`, and its reply is `SIGNATURE TAG REPLY` and a newline.
- The tag is up to 32 letters, digits, `-` or `_`. Use a fresh one for each question, so that an old answer can't be taken for a new one.
- A request's signature is the HMAC-SHA-256, in hex, of everything after the first space. A reply's uses the same key, and covers the request's signature, a space, and everything after its own first space.
- A datagram without a good signature and tag gets no reply. Nothing is encrypted.
- After `RETRY` or silence, send the request again. That's always safe, though instructions may already have been saved.
- `REFUSED reason line N` means that nothing was done. The reasons are `syntax`, `name`, `number`, `region`, `time`, `paragraphs`, `source`, `denied` and `conflict`, which src/protocol.stet explains.

A name has up to 64 lower-case letters, digits, `-`, `_`, `.` or `:`. A region has to be one of `--regions`. Times are in RFC 3339.

### Asking
`ASK item@revision region outlet` may be signed with either key. Name the revision that you're about to publish. With just `item`, the answer is for the latest one that the server has, which may not be yours.

| Reply | Meaning |
|-|-|
| `CLEAR item@revision` | It may run now. Nothing else is permission. |
| `WAIT item@revision time paragraph=time …` | It may run whole at that time, or now without those paragraphs. |
| `CUT item@revision paragraph=why …` | Waiting won't clear it, and it may run now only without those paragraphs. `why` is a time, `withdrawn`, `corrected`, or `missing` for a source that hasn't been filed. |
| `UNKNOWN` | No such revision has been filed. |

The desk can change a release time, so ask again when it comes.

### Instructing
`DESK` has to be signed with the desk's key, and is followed by an instruction on each line. They're saved together or not at all, and `SAVED` means that they're on disk. So send an item's embargoes in the same datagram as the item.

Each begins with a number, which the desk makes higher for each instruction that it gives. Gaps are fine. It's those numbers that say which is newer, and never the order of arrival.

| Instruction | Effect |
|-|-|
| `N FILE item paragraph paragraph=source,source …` | Files revision N, with up to 500 paragraphs. A source is `item@revision/paragraph`, from a revision below N. |
| `N EMBARGO subject region outlet time` | Holds the subject until that time, in place of any older embargo there. |
| `N LIFT subject region outlet` | Ends the subject's own embargo there. Those of its sources remain. |
| `N WITHDRAW subject region outlet` | Stops the subject there until it's restored. |
| `N RESTORE subject region outlet` | Ends its withdrawal there. |
| `N CORRECT subject` | Says that its text is wrong in every revision below N. Follow it with a FILE. |

A subject is `item` or `item/paragraph`, and `*` is every region or outlet. An embargo or a withdrawal covers every revision, so a paragraph has to keep its name from one to the next.

## What's proved
A paragraph is *restricted* if it's unknown, embargoed, withdrawn or corrected, or if one of its sources is restricted. src/promises.stet defines that from the saved instructions. The proofs take the store's word for what its tables hold.
- An item is cleared exactly when none of its paragraphs is restricted, so never while anything along any chain of its sources is. Otherwise the release time is the earliest one, and the paragraphs listed are exactly the restricted ones.
- A lift or any other ruling for one region or outlet changes nothing that's restricted for another.
- A repeated instruction changes nothing, and two instructions restrict the same things whichever arrives first. Where a newer ruling on the same matter covers a paragraph, a late one makes no difference to that paragraph's own restriction.
- A request that's been identified as a publisher's saves nothing.

Every save also checks that no earlier instruction has been changed or removed.

The rest is only tested. That includes checking signatures, reading requests, wording replies and choosing their `why`, that the search for an answer ends, and that a datagram's instructions are saved together and survive crashes and power failures. The tests compare answers with a plain model under random delays and repeats, and run the built server on a chain of 50,000 sources and the largest datagrams.
