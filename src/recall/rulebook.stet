// The rulings on an item that still stand, for any audience. A RECALL may meet thousands of outlets
// that each have a ruling, so it reads them once for all of those.
import ../items { Name, Number, ParagraphId }
import ../rulings { Audience }
import ../standing { Standing, matter_of }
import ../state { State }

// The audiences in a region that get the same answers. With no `outlet`, they're all the outlets
// that no ruling names.
pub data Group { region: Name, outlet: Name? }

pub spec fn Group.has(self, audience: Audience, named: Set<Name>) -> Bool {
  audience.region == @region
    and if @outlet is some(outlet) {
      audience.outlet == outlet
    } else {
      not named.has(audience.outlet)
    }
}

// The region and the outlet that a ruling names.
type Scope = (Name?, Name?)

pub type Rulebook { by_scope: Map<Scope, Standing> }

spec fn has_only_rulings(by_scope: Map<Scope, Standing>, state: State, item: Name) -> Bool {
  every scope, standing in by_scope {
    every matter, entry in standing.newest {
      state.uncancelled_ruling(item, entry.0) == entry.1
        and (entry.1.region, entry.1.outlet) == scope
        and matter_of(entry.1) == matter
    }
  }
}

pub spec fn Rulebook.agrees_with(self, state: State, item: Name) -> Bool {
  has_only_rulings(@by_scope, state, item) and every number: Number {
    if state.uncancelled_ruling(item, number) is some(ruling) {
      @by_scope.get((ruling.region, ruling.outlet)) is some(standing)
        and standing.is_up_to(matter_of(ruling), number)
    }
  }
}

pub spec fn Rulebook.names_only(self, outlets: Set<Name>) -> Bool {
  every scope, _ in @by_scope {
    if scope.1 is some(outlet) { outlets.has(outlet) }
  }
}

pub fn Rulebook.read(state: State, item: Name) -> Rulebook {
  claim result.agrees_with(state, item)

  all = state.uncancelled_rulings(item)
  var by_scope = Map<Scope, Standing>()
  for done, (number, ruling) in all {
    invariant has_only_rulings(by_scope, state, item)
    invariant every (earlier, other) in all[..done] {
      by_scope.get((other.region, other.outlet)) is some(standing)
        and standing.is_up_to(matter_of(other), earlier)
    }

    by_scope.get_or_insert((ruling.region, ruling.outlet), Standing.new()).add(number, ruling)
  }

  Rulebook { by_scope }
}

pub fn Rulebook.is_empty(self) -> Bool { @by_scope.is_empty() }

pub fn Rulebook.add_outlets_to(self, edit outlets: Set<Name>) {
  claim @names_only(outlets) and outlets.has_all(old outlets)

  for scope, _ in @by_scope {
    if scope.1 is some(outlet) { outlets.add(outlet) }
  }
}

spec fn reaches(scope: Scope, group: Group) -> Bool {
  (scope.0 is none or scope.0 == group.region) and (scope.1 is none or scope.1 == group.outlet)
}

// Returns the rulings that stand on one paragraph.
pub fn Rulebook.standing_on(self, name: Name, group: Group) -> Standing {
  claim every matter, entry in result.newest {
    matter_of(entry.1) == matter and any scope, standing in @by_scope {
      reaches(scope, group) and any _, found in standing.newest { found == entry }
    }
  }

  claim every scope, standing in @by_scope {
    every matter, entry in standing.newest {
      if reaches(scope, group) and (matter.paragraph else name) == name {
        result.is_up_to(matter_of(entry.1), entry.0)
      }
    }
  }

  var merged = Standing.new()
  Group { region, outlet } = group
  scopes: [Scope; 4] = [(none, none), (region, none), (none, outlet), (region, outlet)]
  for done, wanted in scopes {
    invariant every scope, standing in @by_scope {
      every matter, entry in standing.newest {
        if scopes[..done].has(scope) and (matter.paragraph else name) == name {
          merged.is_up_to(matter_of(entry.1), entry.0)
        }
      }
    }

    if @by_scope.get(wanted) is some(standing) { merged.add_from(standing, name) }
  }

  merged
}

// They're the ones that stand for each audience in the group.
pub proof fn standing_suits_group(
  book: Rulebook,
  state: State,
  id: ParagraphId,
  group: Group,
  named: Set<Name>,
  audience: Audience,
) {
  require book.agrees_with(state, id.revision.item) and book.names_only(named)
  require group.has(audience, named)
  claim book.standing_on(id.name, group).agrees_on(state, id, audience)
}
