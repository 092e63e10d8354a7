// Draws instructions for the model and the server. There are few names, so that they often overlap.
import sim
import ./items { Name }
import ./model { Passage, Scope, Step }

pub const all_items: List<Text> = ["report", "alert", "story"]
pub const all_paragraphs: List<Text> = ["a", "b", "c"]
pub const all_regions: List<Name> = ["uk", "us"]
pub const all_outlets: List<Text> = ["post", "times"]
pub const last_hour = 4  // Times are whole hours of 1970-01-01.

pub fn random_scope() -> Scope {
  Scope {
    item: sim.one_of(all_items),
    paragraph: if Sim.below(3) == 0 { "*" } else { sim.one_of(all_paragraphs) },
    region: sim.one_of(["*", "uk", "us"]),
    outlet: sim.one_of(["*", "*", "post", "times"]),
  }
}

// Most sources are real, but some name a number that no revision has.
fn random_sources(earlier: [Step]) -> List<Passage> {
  var sources = List<Passage>()
  for _ in 0..min(Sim.below(4), earlier.size) {
    index = Sim.below(earlier.size)
    paragraph = sim.one_of(all_paragraphs)
    if earlier[index] is :file(item, _) {
      sources.push(Passage { item, number: index + 1, paragraph })
    } else if Sim.below(20) == 0 {
      sources.push(Passage { item: "report", number: index + 1, paragraph })
    }
  }

  sources
}

// Most name a ruling, but some name another kind of instruction, or the wrong item.
pub fn random_cancel(earlier: [Step]) -> Step {
  index = Sim.below(earlier.size)
  item = match earlier[index] {
    :file(filed, _) | :cancel(filed, _) => copy filed
    step => step.scope()?.item else panic("it's a ruling")
  }

  :cancel(if Sim.below(6) == 0 { sim.one_of(all_items) } else { item }, index + 1)
}

pub fn random_step(earlier: [Step]) -> Step {
  if not earlier.is_empty() and Sim.below(6) == 0 { return random_cancel(earlier) }

  match Sim.below(16) {
    0..=3 => :embargo(random_scope(), Sim.below(last_hour + 1))
    4 | 5 => :lift(random_scope())
    6 => :withdraw(random_scope())
    7 => :restore(random_scope())
    8 => :correct(Scope { ..random_scope(), region: "*", outlet: "*" })
    else => {
      names = all_paragraphs.first_items(if Sim.below(8) == 0 { 2 } else { 3 })
      :file(sim.one_of(all_items), names.map(name => (copy name, random_sources(earlier))))
    }
  }
}
