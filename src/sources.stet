// Follows a paragraph's sources, and theirs, to find what restricts it.
import ./items { Number, Paragraph, ParagraphId, RevisionId }
import ./promises
import ./rulings { Audience, Restriction, Ruling }
import ./state { State }

// What has been read from disk about one revision. If it hasn't been filed, it has no paragraphs.
data Folder { paragraphs: List<Paragraph>, rulings: List<(Number, Ruling)> }

// The work on one question. Each revision is read once and each paragraph is settled once, however
// many paths lead to it.
pub type Search {
  pub readonly audience: Audience,
  folders: Map<RevisionId, Folder> = Map(),
  settled: Map<ParagraphId, Restriction> = Map(),
}

pub spec fn is_exact(
  restriction: Restriction,
  state: State,
  id: ParagraphId,
  audience: Audience,
) -> Bool {
  every time: Moment {
    restriction.applies_at(time) == promises.is_restricted(state, id, audience, time)
  }
}

spec fn Search.has_read(self, state: State) -> Bool {
  every id, folder in @folders {
    state.has_just(id.item, folder.rulings) and match state.revisions.row((id.item, id.number)) {
      some(revision) => folder.paragraphs == revision.paragraphs
      none => folder.paragraphs.is_empty()
    }
  }
}

pub spec fn Search.agrees_with(self, state: State) -> Bool {
  @has_read(state)
    and every id, restriction in @settled { is_exact(restriction, state, id, @audience) }
}

pub fn Search.new(audience: Audience) -> Search { Search { audience } }

// Returns the strictest restriction on the paragraph or on anything that it draws on. A chain of
// sources can be longer than the call stack is deep, so this keeps a stack of its own.
pub fn Search.restriction_of(edit self, state: State, target: ParagraphId) -> Restriction {
  proved require @agrees_with(state)
  claim @agrees_with(state) and @audience == old @audience
  claim is_exact(result, state, target, @audience)

  var stack: List<ParagraphId> = [target]
  while stack.pop() is some(id) {
    invariant @agrees_with(state) and @audience == old @audience

    if @settled.has(id) { continue }
    (own, sources) = @look_up(state, id)
    unsettled = sources.filter(source => not @settled.has(source))
    if unsettled.is_empty() {
      var restriction = own
      for done, source in sources {
        invariant every time: Moment {
          restriction.applies_at(time)
            == (own.applies_at(time) or any earlier in sources[..done] {
              promises.is_restricted(state, earlier, @audience, time)
            })
        }

        restriction = rulings.stricter(restriction, @settled[source])
      }

      @settled[id] = restriction
    } else {
      stack.push(id)
      stack.append(unsettled)
    }
  }

  @settled[target]
}

// Returns the restriction on the paragraph itself, and its sources.
fn Search.look_up(edit self, state: State, id: ParagraphId) -> (Restriction, List<ParagraphId>) {
  proved require @has_read(state)
  claim @has_read(state) and @audience == old @audience and identical(@settled, old @settled)
  claim every time: Moment {
    promises.is_restricted(state, id, @audience, time)
      == (result.0.applies_at(time)
        or any source in result.1 { promises.is_restricted(state, source, @audience, time) })
  }

  if not @folders.has(id.revision) {
    @folders[id.revision] = Folder {
      paragraphs: state.revision(id.revision)?.paragraphs else [],
      rulings: state.rulings_on(id.revision.item),
    }
  }

  folder = @folders[id.revision]
  paragraph =
    folder.paragraphs.first_where(each => each.name == id.name) else return (:barred(:missing), [])
  if paragraph.sources.any(source => source.revision.number >= id.revision.number) {
    panic("a source that isn't older is refused when it's filed")
  }

  own = rulings.restriction_on(folder.rulings, id, @audience)

  // The code picks the newest ruling from a list, where the promise speaks of all the saved rows.
  prove state.has_just(id.revision.item, folder.rulings)
  prove (own is :barred(_))
    == (promises.is_withdrawn(state, id, @audience) or promises.is_corrected(state, id, @audience))
  prove every time: Moment {
    own.applies_at(time) == promises.is_ruled_out(state, id, @audience, time)
  }

  (own, paragraph.sources)
}
