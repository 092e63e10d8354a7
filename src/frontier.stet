// Goes forward from a subject, by the citations, to the revisions that draw on it. They come oldest
// first, so each comes after all its sources that do.
import server/store
import ./items { Name, ParagraphId, RevisionId, Subject }
import ./leads { leads_to }
import ./promises
import ./state { Citation, State, citation, own_paragraphs }

// Work is counted in rows and sources that are read. A search of the disk takes as long as this
// many.
pub const search_work = 20

pub type Frontier {
  pub readonly subject: Subject,
  unread: List<store.Prefix<Citation>> = [],  // citations that have been counted, but not read
  citers: Heap<RevisionId> = Heap(),
  pub readonly followed: Set<RevisionId> = Set(),
}

fn is_older(a: RevisionId, b: RevisionId) -> Bool { a.number < b.number }

// Returns it with the work that it will take to read the subject's citations.
pub fn Frontier.new(state: State, subject: Subject) -> (Frontier, Int) {
  var frontier = Frontier { subject }
  work = if subject.paragraph is some(name) {
    frontier.count(state, (subject.item, name))
      + frontier.count(state, (subject.item, own_paragraphs))
  } else {
    frontier.count(state, subject.item)
  }

  (frontier, work)
}

// Returns the oldest revision that's still to be followed, or none if they all have been.
pub fn Frontier.next(edit self, state: State) -> RevisionId? {
  while @unread.pop() is some(prefix) {
    for key in state.citations.all().under(prefix).keys() {
      citer = RevisionId { item: key.3, number: key.4 }
      if not @is_all_subject(citer) { @citers.push(citer, is_older) }
    }
  }

  while @citers.peek() is some(oldest) {
    if not @followed.has(oldest) { return oldest }
    @citers.pop(is_older)
  }

  none
}

// Goes on from the revision's paragraphs that lead to the subject. Returns the work that takes.
pub fn Frontier.follow(edit self, state: State, id: RevisionId, leading: [Name]) -> Int {
  @followed.add(id)
  if leading.is_empty() { return 0 }

  var work = @count(state, (id.item, own_paragraphs, id.number))
  for name in leading { work += @count(state, (id.item, name, id.number)) }

  work
}

// There's nothing to find out about such a revision, and its citations were read at the start.
fn Frontier.is_all_subject(self, id: RevisionId) -> Bool {
  id.item == @subject.item and @subject.paragraph is none
}

// There may be millions, so they're counted first, and the caller can put off reading them.
fn Frontier.count(edit self, state: State, prefix: store.Prefix<Citation>) -> Int {
  rows = state.citations.count_under(prefix)
  if rows > 0 { @unread.push(prefix) }
  search_work + rows
}
