// Follows a paragraph's sources, and theirs, to find what restricts it.
import ./items { Number, Paragraph, ParagraphId, RevisionId }
import ./rulings { Audience, Restriction, Ruling }
import ./state { State }

// What has been read from disk about one revision. If it hasn't been filed, it has no paragraphs.
data Folder { paragraphs: List<Paragraph>, rulings: List<(Number, Ruling)> }

// The work on one question. Each revision is read once and each paragraph is settled once, however
// many paths lead to it.
pub type Search {
  audience: Audience,
  folders: Map<RevisionId, Folder> = Map(),
  settled: Map<ParagraphId, Restriction> = Map(),
}

pub fn Search.new(audience: Audience) -> Search { Search { audience } }

// Returns the strictest restriction on the paragraph or on anything that it draws on. A chain of
// sources can be longer than the call stack is deep, so this keeps a stack of its own.
pub fn Search.restriction_of(edit self, state: State, target: ParagraphId) -> Restriction {
  var stack: List<ParagraphId> = [target]
  while stack.pop() is some(id) {
    if @settled.has(id) { continue }
    (own, sources) = @look_up(state, id)
    unsettled = sources.filter(source => not @settled.has(source))
    if unsettled.is_empty() {
      var restriction = own
      for source in sources {
        restriction = rulings.stricter(restriction, @settled[source])
      }

      @settled[id] = restriction
    } else {
      stack.push(id)
      stack.append(unsettled)
    }
  }

  @settled[target]
}

// Returns the restriction on the paragraph itself, and its sources.
fn Search.look_up(edit self, state: State, id: ParagraphId) -> (Restriction, List<ParagraphId>) {
  if not @folders.has(id.revision) {
    @folders[id.revision] = Folder {
      paragraphs: state.revision(id.revision)?.paragraphs else [],
      rulings: state.rulings_on(id.revision.item),
    }
  }

  folder = @folders[id.revision]
  paragraph =
    folder.paragraphs.first_where(each => each.name == id.name) else return (:barred(:missing), [])
  if paragraph.sources.any(source => source.revision.number >= id.revision.number) {
    panic("a source that isn't older is refused when it's filed")
  }

  (rulings.restriction_on(folder.rulings, id, @audience), paragraph.sources)
}
