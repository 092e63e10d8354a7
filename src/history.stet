// Reads the sources that a request needs. A story may quote one entry of a blog that has hundreds
// in each revision, so the paragraphs that weren't asked for aren't kept.
import ./items { Name, ParagraphId, RevisionId }
import ./promises
import ./state { State }

// A RECALL may ask for a blog's entries one by one. Past this many reads, it's kept whole.
const max_reads = 8

// All the paragraphs of `whole_item` are kept, since they're likely to be asked for.
pub type History { whole_item: Name?, excerpts: Map<RevisionId, Excerpt> = Map() }

// The sources of some of a revision's paragraphs, with none for one that hasn't been filed.
type Excerpt { sources: Map<Name, List<ParagraphId>?> = Map(), reads: Int = 0 }

spec fn Excerpt.agrees_with(self, state: State, revision: RevisionId) -> Bool {
  every name, sources in @sources {
    sources == promises.filed(state, ParagraphId { revision, name })?.sources
      and if sources is some(all) {
        every source in all { source.revision.number < revision.number }
      }
  }
}

pub spec fn History.agrees_with(self, state: State) -> Bool {
  every revision, excerpt in @excerpts { excerpt.agrees_with(state, revision) }
}

pub fn History.new(whole_item: Name? = none) -> History { History { whole_item } }

// Returns none if the paragraph hasn't been filed.
pub fn History.sources_of(edit self, state: State, id: ParagraphId) -> List<ParagraphId>? {
  proved require @agrees_with(state)
  claim @agrees_with(state) and result == promises.filed(state, id)?.sources
  claim if result is some(sources) {
    every source in sources { source.revision.number < id.revision.number }
  }

  if @excerpts.get(id.revision) is some(excerpt) and excerpt.sources.get(id.name) is some(known) {
    return known
  }

  @read(state, [id])
  @excerpts[id.revision].sources[id.name]
}

// Reads the paragraphs and all that they draw on. Sources are older than what draws on them, so by
// taking the newest revision first, this knows all that's wanted of each, and reads it just once.
pub fn History.read(edit self, state: State, targets: [ParagraphId]) {
  proved require @agrees_with(state)
  claim @agrees_with(state)

  var wanted = Wanted {}
  wanted.add(targets)
  while wanted.take_newest() is some((revision, names)) {
    edit excerpt = @excerpts.get_or_insert(revision, Excerpt {})
    is_whole = @whole_item == revision.item or excerpt.reads >= max_reads
    excerpt.read(state, revision, names, is_whole, edit wanted)
  }
}

// Adds the named paragraphs, or with `is_whole` all of them, and wants the named ones' sources.
fn Excerpt.read(
  edit self,
  state: State,
  id: RevisionId,
  take names: Set<Name>,
  is_whole: Bool,
  edit wanted: Wanted,
) {
  proved require @agrees_with(state, id)
  claim @agrees_with(state, id)

  names.retain(name => not @sources.has(name))
  if names.is_empty() { return }

  @reads += 1
  paragraphs = state.revision(id)?.paragraphs else []
  spec all = paragraphs
  for done, paragraph in take paragraphs {
    invariant @agrees_with(state, id)
    invariant every earlier in all[..done] {
      not names.has(earlier.name) and if is_whole { @sources.has(earlier.name) }
    }

    if names.swap_remove(paragraph.name) {
      wanted.add(paragraph.sources)
    } else if not is_whole or @sources.has(paragraph.name) {
      continue
    }

    items.check_older(paragraph.sources, id)
    @sources[paragraph.name] = take paragraph.sources
  }

  for name in names { @sources[name] = none }
}

// The paragraphs that are still to be read.
type Wanted { names: Map<RevisionId, Set<Name>> = Map(), order: Heap<RevisionId> = Heap() }

fn is_newer(a: RevisionId, b: RevisionId) -> Bool { a.number > b.number }

fn Wanted.add(edit self, ids: [ParagraphId]) {
  for id in ids {
    edit names = @names.get_or_insert(id.revision, Set())
    if names.is_empty() { @order.push(id.revision, is_newer) }
    names.add(id.name)
  }
}

fn Wanted.take_newest(edit self) -> (RevisionId, Set<Name>)? {
  revision = try @order.pop(is_newer)
  names = @names.swap_remove(revision) else panic("each revision in the heap has names")
  (revision, names)
}
