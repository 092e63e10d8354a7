// What a RECALL needs to know of a paragraph's history, which is read once for all audiences.
import ./items { Name, ParagraphId, RevisionId, Subject }
import ./leads { Leads }
import ./rulebook { Group, Rulebook }
import ./rulings { Audience }
import ./sources { SourcesByName }
import ./state { State }

// Most paragraphs just pass on what they draw on, as a live blog's entry does from one update to
// the next. Such a paragraph has a *stand-in*, which every audience would be told the same about,
// or none if nothing could restrict it. Any other paragraph is a *junction*, and stands for itself.
pub type Outline {
  pub readonly subject: Subject,
  stand_ins: Map<ParagraphId, ParagraphId?> = Map(),
  pub readonly junctions: Map<ParagraphId, List<ParagraphId>> = Map(),  // their sources' stand-ins
  pub readonly rulebooks: Map<Name, Rulebook> = Map(),
  outlets: Set<Name> = Set(),  // those that the rulebooks name
  revisions: Map<RevisionId, SourcesByName> = Map(),
}

pub fn Outline.new(subject: Subject) -> Outline { Outline { subject } }

// Returns the audience's group, as far as the paragraphs that are in the outline so far go.
pub fn Outline.group_of(self, audience: Audience) -> Group {
  outlet = if @outlets.has(audience.outlet) { some(audience.outlet) } else { none }
  Group { region: audience.region, outlet }
}

// Adds a paragraph that has run, and all that it draws on, and returns its stand-in.
pub fn Outline.stand_in(
  edit self,
  state: State,
  leads: Leads,
  target: ParagraphId,
) -> ParagraphId? {
  if @stand_ins.get(target) is some(known) { return known }

  var stack: List<ParagraphId> = [target]
  while stack.pop() is some(id) {
    if @stand_ins.has(id) { continue }
    sources = leads.sources_of(id) else @sources_of(state, id)
    unsettled = sources.filter(source => not @stand_ins.has(source))
    if unsettled.is_empty() {
      @read_rulings(state, id.revision.item)
      @settle(id, Set.of(sources.filter_map(source => @stand_ins[source])).into_list())
    } else {
      stack.push(id)
      stack.append(unsettled)
    }
  }

  @stand_ins[target]
}

fn Outline.settle(edit self, id: ParagraphId, take below: List<ParagraphId>) {
  is_ruled = not @rulebooks[id.revision.item].is_empty()
  @stand_ins[id] = match below[..] {
    [] if not is_ruled => none
    [only] if not is_ruled and not @subject.covers(id) => only
    [only] if is_older_copy(only, id) => only
    else => {
      @junctions[id] = below
      id
    }
  }
}

// Any ruling that stops a paragraph in one revision stops it in the older ones too.
fn is_older_copy(other: ParagraphId, id: ParagraphId) -> Bool {
  other.name == id.name
    and other.revision.item == id.revision.item
    and other.revision.number < id.revision.number
}

fn Outline.sources_of(edit self, state: State, id: ParagraphId) -> List<ParagraphId> {
  if not @revisions.has(id.revision) {
    @revisions[id.revision] = sources.read_sources(state, id.revision)
  }

  @revisions[id.revision].get(id.name) else panic("a paragraph with a missing source can't run")
}

fn Outline.read_rulings(edit self, state: State, item: Name) {
  if @rulebooks.has(item) { return }
  book = Rulebook.read(state, item)
  @outlets.extend(book.outlets())
  @rulebooks[item] = book
}
