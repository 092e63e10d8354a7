// Follows a paragraph's sources, and theirs, to find what restricts it.
import ./history { History }
import ./items { Name, Paragraph, ParagraphId, RevisionId }
import ./promises
import ./rulings { Audience, Restriction }
import ./standing { Standing }
import ./state { State }

// The work on one question. Each revision and each item's rulings are read once, and each paragraph
// is settled once, however many paths lead to it.
pub type Search {
  pub readonly audience: Audience,
  history: History = History.new(),
  standings: Map<Name, Standing> = Map(),
  settled: Map<ParagraphId, Restriction> = Map(),
}

// Whether it lasts exactly as long as the paragraph is restricted, and any reason in it is true.
pub spec fn is_exact(
  restriction: Restriction,
  state: State,
  id: ParagraphId,
  audience: Audience,
) -> Bool {
  (if restriction is :barred(bar) { promises.has_bar(state, id, audience, bar) })
    and every time: Moment {
      restriction.applies_at(time) == promises.is_restricted(state, id, audience, time)
    }
}

spec fn Search.has_read(self, state: State) -> Bool {
  (every item, standing in @standings {
    if state.indexes_agree() { standing.agrees_with(state, item, @audience) }
  }) and @history.agrees_with(state)
}

pub spec fn Search.agrees_with(self, state: State) -> Bool {
  @has_read(state)
    and (every id, restriction in @settled {
      if state.indexes_agree() { is_exact(restriction, state, id, @audience) }
    })
    and @is_closed(state)
}

pub spec fn Search.has_settled(self, id: ParagraphId) -> Bool { @settled.has(id) }

// Whether the sources of all that's settled are settled too.
spec fn Search.is_closed(self, state: State) -> Bool {
  every id, _ in @settled {
    if promises.filed(state, id) is some(paragraph) {
      every source in paragraph.sources { @settled.has(source) }
    }
  }
}

pub fn Search.new(audience: Audience) -> Search { Search { audience } }

// Reads what the paragraphs draw on, which is quicker and takes less memory for all of them at
// once.
pub fn Search.prepare_for(edit self, state: State, targets: [ParagraphId]) {
  proved require @agrees_with(state)
  claim @agrees_with(state) and @audience == old @audience

  @history.read(state, targets)
}

// Returns the strictest restriction on the paragraph or on anything that it draws on. A chain of
// sources can be longer than the call stack is deep, so this keeps a stack of its own.
pub fn Search.restriction_of(edit self, state: State, target: ParagraphId) -> Restriction {
  proved require @agrees_with(state)
  claim @agrees_with(state) and @audience == old @audience
  claim if state.indexes_agree() { is_exact(result, state, target, @audience) }
  claim every id: ParagraphId {
    if id == target or (old self).has_settled(id) { @has_settled(id) }
  }

  var stack: List<ParagraphId> = [target]
  while stack.pop() is some(id) {
    invariant @agrees_with(state) and @audience == old @audience
    invariant every earlier, _ in old @settled { @settled.has(earlier) }

    if @settled.has(id) { continue }
    sources = @history.sources_of(state, id) else {
      @settled[id] = :barred(:missing)
      continue
    }

    unsettled = sources.filter(source => not @settled.has(source))
    if unsettled.is_empty() {
      own = @own_restriction(state, id)
      var restriction = own
      for done, source in sources {
        invariant if state.indexes_agree() and restriction is :barred(bar) {
          promises.has_bar(state, id, @audience, bar)
        }

        invariant every time: Moment {
          if state.indexes_agree() {
            restriction.applies_at(time)
              == (own.applies_at(time) or any earlier in sources[..done] {
                promises.is_restricted(state, earlier, @audience, time)
              })
          }
        }

        restriction = rulings.stricter(restriction, @settled[source])
      }

      @settled[id] = restriction
    } else {
      stack.push(id)
      stack.append(unsettled)
    }
  }

  @settled[target]
}

// Returns the paragraphs that have been settled, each in just the oldest of its revisions that was.
// Any ruling that stops a paragraph in one revision stops it in the older ones too.
pub fn Search.basis(self) -> List<ParagraphId> {
  claim every id: ParagraphId {
    if @has_settled(id) { is_in_basis(id, result) }
  }

  var oldest = Map<(Name, Name), ParagraphId>()
  for id, _ in @settled {
    invariant every key, kept in oldest { key == (kept.revision.item, kept.name) }
    invariant every done, _ in @settled {
      if not _rest.has(done) {
        oldest.get((done.revision.item, done.name)) is some(kept)
          and kept.revision.number <= done.revision.number
      }
    }

    key = (id.revision.item, id.name)
    if oldest.get(key) is some(other) and other.revision.number < id.revision.number { continue }
    oldest[key] = id
  }

  oldest.values()
}

spec fn is_in_basis(id: ParagraphId, basis: [ParagraphId]) -> Bool {
  any other in basis {
    other.name == id.name
      and other.revision.item == id.revision.item
      and other.revision.number <= id.revision.number
  }
}

// Whether the paragraph and all that it draws on are on file, and are in the basis.
pub spec fn rests_on(state: State, id: ParagraphId, basis: [ParagraphId]) -> Bool {
  decreases id.revision.number

  paragraph = promises.filed(state, id) else return false
  is_in_basis(id, basis) and every source in paragraph.sources {
    source.revision.number < id.revision.number and rests_on(state, source, basis)
  }
}

pub proof fn clear_rests_on_basis(
  search: Search,
  state: State,
  id: ParagraphId,
  basis: [ParagraphId],
  time: Moment,
) {
  require search.agrees_with(state) and search.has_settled(id)
  require every other: ParagraphId {
    if search.has_settled(other) { is_in_basis(other, basis) }
  }

  require not promises.is_restricted(state, id, search.audience, time)
  claim rests_on(state, id, basis)
  decreases id.revision.number

  paragraph = promises.filed(state, id) else return
  prove every source in paragraph.sources { rests_on(state, source, basis) } by {
    clear_rests_on_basis(search, state, source, basis, time)
  }
}

// Whether a ruling stops any of the paragraphs themselves, leaving their sources aside.
pub fn is_any_ruled_out(state: State, ids: [ParagraphId], audience: Audience, now: Moment) -> Bool {
  claim if state.indexes_agree() {
    result == any id in ids { promises.is_ruled_out(state, id, audience, now) }
  }

  var search = Search.new(audience)
  for id in ids {
    if search.own_restriction(state, id).applies_at(now) { return true }
  }

  false
}

// Returns the restriction on the paragraph itself, leaving its sources aside.
fn Search.own_restriction(edit self, state: State, id: ParagraphId) -> Restriction {
  proved require @has_read(state)
  claim @has_read(state) and @audience == old @audience and identical(@settled, old @settled)
  claim if state.indexes_agree() { standing.is_own(result, state, id, @audience) }

  item = id.revision.item
  if not @standings.has(item) { @standings[item] = Standing.read(state, item, @audience) }
  @standings[item].restriction_on(id)
}
