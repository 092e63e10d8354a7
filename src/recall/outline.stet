// What a RECALL needs to know of a paragraph's history, which is read once for all audiences.
import ../history { History }
import ../items { Name, ParagraphId, RevisionId, Subject }
import ../promises { has_bar, is_hit, is_restricted, is_ruled_out }
import ../rulings { Audience, Bar }
import ../state { State }
import ./leads { Leads }
import ./rulebook { Group, Rulebook }

// Most paragraphs just pass on what they draw on, as a live blog's entry does from one update to
// the next. Such a paragraph has a *stand-in*, which every audience would be told the same about,
// or none if nothing could restrict it. Any other paragraph is a *junction*, and stands for itself.
pub type Outline {
  pub readonly subject: Subject,
  stand_ins: Map<ParagraphId, ParagraphId?> = Map(),
  pub readonly junctions: Map<ParagraphId, List<ParagraphId>> = Map(),  // their sources' stand-ins
  pub readonly rulebooks: Map<Name, Rulebook> = Map(),
  pub readonly outlets: Set<Name> = Set(),  // those that the rulebooks name
  history: History,
}

pub spec fn stands_in(
  other: ParagraphId?,
  state: State,
  subject: Subject,
  id: ParagraphId,
) -> Bool {
  (every audience: Audience, time: Moment {
    is_restricted(state, id, audience, time)
      == (other is some(it) and is_restricted(state, it, audience, time))
  })
    and (every audience: Audience, time: Moment {
      is_hit(state, subject, id, audience, time)
        == (other is some(it) and is_hit(state, subject, it, audience, time))
    })
    and every audience: Audience, bar: Bar {
      if other is some(it) and has_bar(state, it, audience, bar) {
        has_bar(state, id, audience, bar)
      }
    }
}

// Whether the paragraph fares just as it would if these were its sources.
pub spec fn joins(below: [ParagraphId], state: State, subject: Subject, id: ParagraphId) -> Bool {
  (every audience: Audience, time: Moment {
    is_restricted(state, id, audience, time)
      == (is_ruled_out(state, id, audience, time)
        or any source in below { is_restricted(state, source, audience, time) })
  })
    and (every audience: Audience, time: Moment {
      is_hit(state, subject, id, audience, time)
        == ((promises.is_part_of(subject, id) and is_restricted(state, id, audience, time))
          or any source in below { is_hit(state, subject, source, audience, time) })
    })
    and every audience: Audience, bar: Bar {
      every source in below {
        if has_bar(state, source, audience, bar) { has_bar(state, id, audience, bar) }
      }
    }
}

pub spec fn Outline.agrees_with(self, state: State) -> Bool {
  (every id, other in @stand_ins { stands_in(other, state, @subject, id) })
    and (every id, below in @junctions { joins(below, state, @subject, id) })
    and (every item, book in @rulebooks {
      book.agrees_with(state, item) and book.names_only(@outlets)
    })
    and @history.agrees_with(state)
}

pub fn Outline.new(subject: Subject) -> Outline {
  Outline { subject, history: History.new(whole_item: subject.item) }
}

// Returns the audience's group, as far as the paragraphs that are in the outline so far go.
pub fn Outline.group_of(self, audience: Audience) -> Group {
  claim result.has(audience, @outlets)

  outlet = if @outlets.has(audience.outlet) { some(audience.outlet) } else { none }
  Group { region: audience.region, outlet }
}

// Adds a paragraph that has run, and all that it draws on, and returns its stand-in.
pub fn Outline.stand_in(
  edit self,
  state: State,
  leads: Leads,
  target: ParagraphId,
) -> ParagraphId? {
  proved require @agrees_with(state) and leads.has_true_sources(state)
  claim @agrees_with(state) and @subject == old @subject and @outlets.has_all(old @outlets)
  claim stands_in(result, state, @subject, target)

  if @stand_ins.get(target) is some(known) { return known }

  var stack: List<ParagraphId> = [target]
  while stack.pop() is some(id) {
    invariant @agrees_with(state) and @subject == old @subject and @outlets.has_all(old @outlets)

    if @stand_ins.has(id) { continue }
    sources = @sources_of(state, leads, id)
    pending = sources.filter(source => not @stand_ins.has(source))
    if pending.is_empty() {
      @read_rulings(state, id.revision.item)
      @choose_stand_in(state, id, @stand_ins_of(state, id, sources))
    } else {
      stack.push(id)
      stack.append(pending)
    }
  }

  @stand_ins[target]
}

// Returns the stand-ins of a paragraph's sources, once each and in their order.
fn Outline.stand_ins_of(
  self,
  state: State,
  id: ParagraphId,
  sources: [ParagraphId],
) -> List<ParagraphId> {
  proved require every each, other in @stand_ins { stands_in(other, state, @subject, each) }
  proved require promises.filed(state, id)?.sources == sources
  proved require every source in sources { source.revision.number < id.revision.number }
  claim joins(result, state, @subject, id)

  Set.of(sources.filter_map(source => @stand_ins[source])).into_list()
}

fn Outline.choose_stand_in(
  edit self,
  state: State,
  id: ParagraphId,
  take below: List<ParagraphId>,
) {
  proved require @agrees_with(state) and joins(below, state, @subject, id)
  claim @agrees_with(state) and @subject == old @subject and identical(@outlets, old @outlets)

  is_ruled = not @rulebooks[id.revision.item].is_empty()
  stand_in = match below[..] {
    [] if not is_ruled => none
    [only] if not is_ruled and not @subject.covers(id) => some(only)
    [only] if is_older_copy(only, id) => {
      proof older_copy_stands_in(only, state, @subject, id)
      some(only)
    }
    else => {
      @junctions[id] = below
      some(id)
    }
  }

  @stand_ins[id] = stand_in
}

// Any ruling that stops a paragraph in one revision stops it in the older ones too.
fn is_older_copy(other: ParagraphId, id: ParagraphId) -> Bool {
  other.name == id.name
    and other.revision.item == id.revision.item
    and other.revision.number < id.revision.number
}

proof fn older_copy_stands_in(older: ParagraphId, state: State, subject: Subject, id: ParagraphId) {
  require is_older_copy(older, id) and joins([older], state, subject, id)
  claim stands_in(older, state, subject, id)

  prove every audience: Audience, time: Moment {
    if is_ruled_out(state, id, audience, time) { is_restricted(state, older, audience, time) }
  } by {
    promises.older_is_ruled_out(state, older, id, audience, time)
  }
}

fn Outline.sources_of(edit self, state: State, leads: Leads, id: ParagraphId) -> List<ParagraphId> {
  proved require @agrees_with(state) and leads.has_true_sources(state)
  claim @agrees_with(state) and identical(self, Outline { ..old self, history: @history })
  claim promises.filed(state, id)?.sources == result
  claim every source in result { source.revision.number < id.revision.number }

  if leads.sources_of(id) is some(found) {
    items.check_older(found, id.revision)
    return found
  }

  @history.sources_of(state, id) else panic("a paragraph with a missing source can't run")
}

fn Outline.read_rulings(edit self, state: State, item: Name) {
  proved require @agrees_with(state)
  claim @agrees_with(state) and @subject == old @subject and @outlets.has_all(old @outlets)
  claim identical(@stand_ins, old @stand_ins)

  if @rulebooks.has(item) { return }
  book = Rulebook.read(state, item)
  book.add_outlets_to(edit @outlets)
  @rulebooks[item] = book
}
