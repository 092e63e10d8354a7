# Notes

## Open questions about the spec
None.

## Rules that must always hold
1. An item is never cleared while any source that it still uses is restricted, however indirectly
   it uses it. A source that the server hasn't heard of counts as restricted.
2. Nothing is held back for no reason. The release time that I'm given is the earliest one, and the
   paragraphs that I'm told to remove are exactly the restricted ones.
3. Lifting an embargo in one region, or for one outlet, leaves the others untouched.
4. A delayed or repeated instruction never undoes a newer one from the desk. The order in which
   instructions arrive makes no difference to an answer once they've all arrived.
5. A reply that begins with SAVED means that every instruction in the datagram is on disk. An
   instruction that was confirmed is never lost, and those that were sent together are saved
   together or not at all.
6. Only the desk can give instructions.
7. While a paragraph's own embargo or withdrawal stands, nothing that draws on it is cleared,
   whatever the desk rules about its whole item. So one that's delayed still holds its paragraph
   after a newer lift or restoration of the item, which was never a ruling on that hold.
8. Once the desk has been told SAVED, a RECALL that it then sends misses no cleared run that's hit.
   That holds after a crash, and for a RUN that was under way as the desk ruled: either it isn't
   cleared, or it's on the list. Nothing removes a run or its paragraphs.
9. RUN never clears while a paragraph that it keeps is restricted.
10. Recording a run changes no answer to ASK, and gives a publisher no way to instruct.
11. Taking back a ruling changes each answer to just what it would have been without that ruling.
12. A CANCEL never removes a revision or a run.
13. Publishers rushing to run a story never keep the desk from withdrawing it.
14. A RECALL misses no run that's hit, however much else has run.
15. A repeated RUN is stopped by whatever would stop a first one.

## Other rules
The owner has decided these eight, and has accepted the limits that README.md gives, including those
on RECALL, RUN and CANCEL. New since then are the figures for paragraphs that a story doesn't use,
for a RECALL among unrelated material, and for a rush.
- The network is trusted. So signatures never expire, and publishers share one key, though one of
  them could forge a CLEAR to another.
- A correction cuts what used the old text, until that's filed again from the corrected text, or the
  correction is taken back.
- An item with no embargo may run once it's filed, without the desk's permission.
- Regions are a flat list, and none contains another.
- Only RESTORE ends a withdrawal, unless it's taken back. A lift or a new revision doesn't.
- If rulings are saved but their subjects can't be checked, the reply is RETRY. They're in force.
- The place after AFTER may be in a region that's been dropped from `--regions` only if it's a
  recorded run. Any other is refused as `region`.
- The client exits 3 when RECALL gets UNKNOWN.

The rest are the program's own.
- An embargo is over at the moment that it names, by the server's clock.
- A ruling whose subject isn't on file is saved, and takes effect if that's filed later. The reply
  is `SAVED unfiled` and its line. That's judged just after the save, so an item that another
  datagram files at the same moment may count as on file.
- A number is refused as a conflict only if another instruction about the same item has it.
- An older revision may still run, unless the desk corrects it or something else restricts it.
- A CANCEL that arrives before its ruling is listed as unfiled, but is saved, and takes the ruling
  back when it comes. Rule 4 requires that.
- A ruling that's been taken back keeps its number, so another instruction with it is a conflict. A
  repeat is confirmed, and listed if its subject isn't on file, but stays taken back.
- A paragraph that's stopped for several reasons is given only one of them.
- A request gets RETRY if it waits 5 seconds to be begun on, takes over 5 seconds more, runs out of
  memory or meets a damaged file. A disk that hangs on a read stops the whole server, which means
  silence.
- An ASK or a RUN waits in the publishers' line, even if the desk signed it. A datagram is dropped
  if about 50,000 short ones are already waiting in its line.
- A RUN that's cleared waits for the saves ahead of it, even if it's a repeat. So it gets RETRY
  while one of those is stuck.
- A warning names up to 10 dropped regions, and any more get further lines.
- Instructions and runs are kept for good. When room is short, a DESK datagram with no FILE may use
  the store's reserve. Any other gets RETRY, and so does a RUN with something new to record. If not
  even the reserve can be written, they all get RETRY, and answers stay as they were.
- A RUN that got RETRY or no reply may have been recorded, so RECALL can list a run that its
  publisher was never told was clear.
- If any page of a RECALL can't be had, the client prints none of the list.
- The machine's other users can't read the data folder's files, and no item's name or key is logged.
- Publishers are trusted to name their own outlet and region.
