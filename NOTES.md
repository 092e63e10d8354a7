# Notes

## Open questions about the spec
- **Should the server catch the desk's slips?** It doesn't, and these all get SAVED. A ruling that
  misspells a name stops nothing. A paragraph that's filed again under a new name escapes its own
  embargo or withdrawal, unless it gives the old one as a source. A number that's far too high
  overrules later instructions until the desk goes past it, which it can't after the largest. The
  alternative is to warn of a ruling that names nothing on file, and to limit gaps in the numbers.
- **Is the network trusted?** Yes. Without a key, someone who has captured a question can repeat it
  to watch that item, to load the server, or to aim replies up to 500 times its size at a forged
  address. A captured instruction that wasn't saved, as for a region that's since been added, can be
  saved that way too. And one publisher can forge a CLEAR to another, since they share a key. The
  alternative is a time in each request and a key for each publisher, which changes every client.
- **How long can an item's history be?** Each question follows all of it afresh, at up to a million
  sources a second between all the publishers who are asking. So an item with much over 3
  million always gets RETRY, and so do most of 100 who ask at once about a blog that grew to 500
  entries, one in each revision. Each question also takes about 400 bytes a source, so set
  STET_MEMORY. The alternative is to keep answers from one question to the next.
- **What does a correction do to stories that used the old text?** Their paragraphs have to be
  removed, or filed again from the corrected text. They still hold the old words, so a correction
  upstream never frees them.
- **Does an item with no embargo need the desk's permission?** No, it may run once it's filed. So
  the desk has to send an item's embargoes in the same datagram as the item, or have them confirmed
  first.
- **Does one region contain another?** No. Regions are a flat list, which the operator gives.
- **Can a withdrawal be taken back?** Yes, but only by an instruction that says so. A lift or a new
  revision doesn't do it.

## Rules that must always hold
1. An item is never cleared while any source that it still uses is restricted, however indirectly
   it uses it. A source that the server hasn't heard of counts as restricted.
2. Nothing is held back for no reason. The release time that I'm given is the earliest one, and the
   paragraphs that I'm told to remove are exactly the restricted ones.
3. Lifting an embargo in one region, or for one outlet, leaves the others untouched.
4. A delayed or repeated instruction never undoes a newer one from the desk. The order in which
   instructions arrive makes no difference to an answer once they've all arrived.
5. An instruction that was confirmed is never lost, and those that were sent together are saved
   together or not at all.
6. Only the desk can give instructions.
7. While a paragraph's own embargo or withdrawal stands, nothing that draws on it is cleared,
   whatever the desk rules about its whole item. So one that's delayed still holds its paragraph
   after a newer lift or restoration of the item, which was never a ruling on that hold.

## Other rules
- An embargo is over at the moment that it names, by the server's clock.
- A ruling may arrive before its item does, so one that misspells an item, a paragraph or an outlet
  is saved and does nothing. The desk can ask about the item to see that it took effect.
- A number is refused as a conflict only if another instruction about the same item has it.
- An older revision may still run, unless the desk corrects it or something else restricts it.
- A correction is final. If it was a mistake, file the item again, and then what draws on it.
- A paragraph that's stopped for several reasons is given only one of them.
- A request gets RETRY if it takes over 5 seconds, runs out of memory or meets a damaged file. A
  disk that hangs on a read stops the whole server, which means silence.
- Instructions are kept for good. When room is short, a datagram with no FILE may use the store's
  reserve, and any other gets RETRY. If not even the reserve can be written, they all get RETRY, and
  answers stay as they were.
- The machine's other users can't read the data folder's files, and no item's name or key is logged.
- Publishers share one key, and are trusted to name their own outlet and region.
