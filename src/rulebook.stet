// The rulings on an item that still stand, for any audience. A RECALL may meet thousands of outlets
// that each have a ruling, so it can't read them all again for each, as a question does.
import ./items { Name, ParagraphId }
import ./rulings { Restriction }
import ./standing { Standing }
import ./state { State }

// The audiences in a region that get the same answers. With no `outlet`, they're all the outlets
// that no ruling names.
pub data Group { region: Name, outlet: Name? }

// The region and the outlet that a ruling names.
type Scope = (Name?, Name?)

pub type Rulebook { by_scope: Map<Scope, Standing> }

pub fn Rulebook.read(state: State, item: Name) -> Rulebook {
  var by_scope = Map<Scope, Standing>()
  for (number, ruling) in state.rulings_on(item) {
    by_scope.get_or_insert((ruling.region, ruling.outlet), Standing.new()).add(number, ruling)
  }

  Rulebook { by_scope }
}

pub fn Rulebook.is_empty(self) -> Bool { @by_scope.is_empty() }

pub fn Rulebook.outlets(self) -> List<Name> { @by_scope.filter_map((scope, _) => scope.1) }

// Returns what the rulings put on one paragraph, leaving its sources aside.
pub fn Rulebook.restriction_on(self, id: ParagraphId, group: Group) -> Restriction {
  var merged = Standing.new()
  for region in [some(group.region), none] {
    for outlet in [group.outlet, none] {
      if @by_scope.get((region, outlet)) is some(standing) { merged.add_from(standing, id.name) }
    }
  }

  merged.restriction_on(id)
}
