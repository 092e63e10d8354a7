// Goes forward from a subject, by the citations, to the revisions that draw on it. They come oldest
// first, so each comes after all its sources that do.
import server/store
import ../items { Name, ParagraphId, RevisionId, Subject }
import ../promises
import ../state { Citation, CitationKey, State, citation_key, own_paragraphs }
import ./leads { Leads, leads_to, search_work, work_to_read }

pub type Frontier {
  pub readonly subject: Subject,
  unread: List<store.Prefix<CitationKey>> = [],  // citations that have been counted, but not read
  citers: Heap<RevisionId> = Heap(),
  pub readonly followed: Set<RevisionId> = Set(),
}

fn is_older(a: RevisionId, b: RevisionId) -> Bool { a.number < b.number }

// Whether the revision in this citation has been followed or will be, or needn't be.
spec fn Frontier.accounts_for(self, key: CitationKey) -> Bool {
  citer = Citation.of_key(key).citer
  @is_all_subject(citer)
    or @followed.has(citer)
    or @citers.items().has(citer)
    or any prefix in @unread { prefix.covers(key) }
}

// Whether it has got as far as this paragraph.
spec fn Frontier.has_reached(self, id: ParagraphId) -> Bool {
  promises.is_part_of(@subject, id) or @followed.has(id.revision)
}

spec fn Frontier.agrees_with(self, state: State) -> Bool {
  is_heap(@citers.items(), is_older) and every source: ParagraphId, citer: RevisionId {
    if state.indexes_agree()
        and state.citations.row(citation_key(source, citer)) is not none
        and leads_to(state, @subject, source)
        and @has_reached(source) {
      @accounts_for(citation_key(source, citer))
    }
  }
}

// Whether it's right, and all that it has followed is among what `leads` has examined.
pub spec fn Frontier.goes_with(self, leads: Leads, state: State) -> Bool {
  @agrees_with(state)
    and @subject == leads.subject
    and every id in @followed { leads.found.has(id) }
}

// Returns it with the work that it will take to read the subject's citations.
pub fn Frontier.new(state: State, subject: Subject) -> (Frontier, Int) {
  claim result.0.agrees_with(state) and result.0.subject == subject and result.0.followed.is_empty()

  var frontier = Frontier { subject }
  work = if subject.paragraph is some(name) {
    frontier.count(state, (subject.item, name))
      + frontier.count(state, (subject.item, own_paragraphs))
  } else {
    frontier.count(state, subject.item)
  }

  (frontier, work)
}

// Examines the oldest revision that's still to be followed, and goes on from its leads. If there's
// none, then `leads` is complete. Returns the work that took.
pub fn Frontier.step(edit self, edit leads: Leads, state: State) -> Int {
  proved require leads.agrees_with(state) and @goes_with(leads, state) and state.is_indexed()
  claim leads.agrees_with(state) and @goes_with(leads, state) and leads.subject == old leads.subject

  id = @next(state) else {
    leads.complete(state)
    return 0
  }

  leads.reach_up_to(state, id.number)
  var work = 0
  if not leads.found.has(id) {
    paragraphs = state.revision(id)?.paragraphs else []
    work = work_to_read(paragraphs)
    leads.examine(state, id, paragraphs)
  }

  work + @follow(state, id, leads.found[id].keys())
}

// Returns the oldest revision that's still to be followed, or none if they all have been.
fn Frontier.next(edit self, state: State) -> RevisionId? {
  proved require @agrees_with(state) and state.is_indexed()
  claim @agrees_with(state) and @subject == old @subject and identical(@followed, old @followed)

  // Nothing older leads to the subject, but what it has already reached.
  claim every id: ParagraphId {
    if state.indexes_agree()
        and leads_to(state, @subject, id)
        and (if result is some(oldest) { id.revision.number < oldest.number }) {
      @has_reached(id)
    }
  } by {
    older_leads_are_reached(self, state, id)
  }

  while @unread.last() is not none { @read_last(state) }

  while @citers.peek() is some(oldest) and @followed.has(oldest) { @citers.pop(is_older) }

  @citers.peek()
}

fn Frontier.read_last(edit self, state: State) {
  proved require is_heap(@citers.items(), is_older)
  claim is_heap(@citers.items(), is_older)
  claim @subject == old @subject and identical(@followed, old @followed)
  claim every key: CitationKey {
    if state.citations.row(key) is not none and (old self).accounts_for(key) { @accounts_for(key) }
  }

  prefix = @unread.pop() else return
  keys = state.citations.all().under(prefix).keys()
  spec all = keys
  for done, key in take keys {
    invariant every citer in (old @citers).items() { @citers.items().has(citer) }
    invariant every earlier in all[..done] { @accounts_for(earlier) }

    citer = Citation.of_key(key).citer
    if not @is_all_subject(citer) { @citers.push(citer, is_older) }
  }
}

proof fn older_leads_are_reached(frontier: Frontier, state: State, id: ParagraphId) {
  require frontier.agrees_with(state) and frontier.unread.is_empty() and state.is_indexed()
  claim if state.indexes_agree()
      and leads_to(state, frontier.subject, id)
      and (every citer in frontier.citers.items() { id.revision.number < citer.number }) {
    frontier.has_reached(id)
  }

  decreases id.revision.number

  if not state.indexes_agree() { return }
  paragraph = promises.filed(state, id) else return
  prove every source in paragraph.sources {
    if source.revision.number < id.revision.number
        and leads_to(state, frontier.subject, source)
        and (every citer in frontier.citers.items() { id.revision.number < citer.number }) {
      frontier.accounts_for(citation_key(source, id.revision))
    }
  } by {
    older_leads_are_reached(frontier, state, source)
  }
}

// Goes on from the revision's paragraphs that lead to the subject. Returns the work that takes.
fn Frontier.follow(edit self, state: State, id: RevisionId, leading: [Name]) -> Int {
  proved require @agrees_with(state)
  proved require every name: Name {
    if state.indexes_agree() and leads_to(state, @subject, ParagraphId { revision: id, name }) {
      leading.has(name) or promises.is_part_of(@subject, ParagraphId { revision: id, name })
    }
  }

  claim @agrees_with(state) and @subject == old @subject
  claim every other in @followed { other == id or (old @followed).has(other) }

  @followed.add(id)
  if leading.is_empty() { return 0 }

  var work = @count(state, (id.item, own_paragraphs, id.number))
  for done, name in leading {
    invariant every key: CitationKey {
      if state.citations.row(key) is not none
          and ((old self).accounts_for(key)
            or cites_any(Citation.of_key(key), id, leading[..done])) {
        @accounts_for(key)
      }
    }

    work += @count(state, (id.item, name, id.number))
  }

  work
}

spec fn cites_any(citation: Citation, id: RevisionId, names: [Name]) -> Bool {
  citation.cited == id
    and (citation.paragraph == own_paragraphs or any name in names { citation.paragraph == name })
}

// There's nothing to find out about such a revision, and its citations were read at the start.
fn Frontier.is_all_subject(self, id: RevisionId) -> Bool {
  id.item == @subject.item and @subject.paragraph is none
}

// There may be millions, so they're counted first, and the caller can put off reading them.
fn Frontier.count(edit self, state: State, prefix: store.Prefix<CitationKey>) -> Int {
  claim identical(self, Frontier { ..old self, unread: @unread })
  claim every key: CitationKey {
    if state.citations.row(key) is not none
        and ((old self).accounts_for(key) or prefix.covers(key)) {
      @accounts_for(key)
    }
  }

  rows = state.citations.count_under(prefix)
  if rows > 0 { @unread.push(prefix) }
  search_work + rows
}
