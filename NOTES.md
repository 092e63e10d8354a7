# Notes

## Open questions about the spec
None.

## Rules that must always hold
1. An item is never cleared while any source that it still uses is restricted, however indirectly
   it uses it. A source that the server hasn't heard of counts as restricted.
2. A RUN is never cleared while a paragraph that it keeps is restricted. A repeat is stopped by
   whatever would stop a first one.
3. Nothing is held back for no reason. The release time that a publisher is given is the earliest
   one, and the paragraphs that it's told to remove are exactly the restricted ones.
4. Lifting an embargo in one region, or for one outlet, leaves the others untouched.
5. While a paragraph's own embargo or withdrawal stands, nothing that draws on it is cleared,
   whatever the desk rules about its whole item. So one that's delayed still holds its paragraph
   after a newer lift or restoration of the item, which was never a ruling on that hold.
6. A delayed or repeated instruction never undoes a newer one from the desk. The order in which
   instructions arrive makes no difference to an answer once they've all arrived.
7. Taking back a ruling changes each answer to just what it would have been without that ruling.
8. A reply that begins with SAVED means that every instruction in the datagram is on disk. An
   instruction that was confirmed is never lost, and those that were sent together are saved
   together or not at all.
9. Only the desk can give instructions. Recording a run gives a publisher no way to, and changes no
   answer to ASK.
10. Once the desk has been told SAVED, a RECALL that it then sends misses no cleared run that's hit,
    however much else has run. That holds after a crash, and for a RUN that was under way as the
    desk ruled: either it isn't cleared, or it's on the list. Nothing, not even a CANCEL, removes a
    revision, a run or a run's paragraphs.
11. Publishers rushing to run a story never keep the desk from withdrawing it.

## Other rules
These are the ones that neither SPEC.md nor README.md gives.

### What may run
- An item with no embargo may run once it's filed, without the desk's permission.
- An older revision may still run, unless the desk corrects it or something else restricts it.
- A correction cuts what used the old text, until that's filed again from the corrected text, or the
  correction is taken back.
- An embargo is over at the moment that it names, by the server's clock.
- A paragraph that's stopped for several reasons is given only one of them.
- Regions are a flat list, and none contains another.
- Publishers share one key, so one of them could forge a CLEAR to another. They're trusted not to,
  and to name their own outlet and region.

### Instructions and runs
- A ruling whose subject isn't on file takes effect if that's filed later. An item that another
  datagram files at the same moment as the ruling may count as on file.
- A ruling that's been taken back keeps its number, so another instruction with it is a conflict. A
  repeat is confirmed, and listed if its subject isn't on file, but stays taken back.
- RECALL can list a run that its publisher was never told was clear, since a RUN that got RETRY or
  no reply may have been recorded.
- The place after AFTER may be in a region that's been dropped from `--regions` only if it's a
  recorded run. Any other is refused as `region`.
- A warning names up to 10 dropped regions, and any more get further lines.

### When time or room is short
- A request gets RETRY if it waits 5 seconds to be begun on, takes over 5 seconds more, runs out of
  memory or meets a damaged file. A disk that hangs on a read stops the whole server, which means
  silence.
- An ASK or a RUN waits in the publishers' line, even if the desk signed it. A datagram is dropped
  if about 50,000 short ones are already waiting in its line.
- A RUN that's cleared waits for the saves ahead of it, even if it's a repeat. So it gets RETRY
  while one of those is stuck.
- Instructions and runs are kept for good. When room is short, a DESK datagram with no FILE may use
  the store's reserve. Any other gets RETRY, and so does a RUN with something new to record. If not
  even the reserve can be written, they all get RETRY, and answers stay as they were.
