// A history's takeovers, which say from when the supplied plans judge each mill and species.
import unicode
import ./names
import ./supply { Supply }

// Without a species it covers the whole mill, and without either name, every mill.
pub data Takeover { line: Int, mill: Text?, species: Text?, at: Moment }

// What a takeover covers, by the keys of its names.
data Scope { mill: Text?, species: Text? }

fn Takeover.scope(self) -> Scope {
  Scope { mill: @mill.map(name => names.key(name)), species: @species.map(name => names.key(name)) }
}

// The most specific comes first.
fn scopes_covering(mill: Str, species: Str) -> List<Scope> {
  [
    Scope { mill: names.key(mill), species: names.key(species) },
    Scope { mill: names.key(mill), species: none },
    Scope { mill: none, species: none },
  ]
}

pub fn Takeover.subject(self) -> Text {
  mill = unicode.trim(@mill else return "every mill")
  if @species is some(species) { "{mill}, {unicode.trim(species)}" } else { mill }
}

pub type Takeovers { by_scope: Map<Scope, Takeover> }

pub fn Takeovers.new() -> Takeovers { Takeovers { by_scope: Map() } }

// Returns false if there's already one with the same names.
pub fn Takeovers.add(edit self, takeover: Takeover) -> Bool {
  scope = takeover.scope()
  if @by_scope.has(scope) { return false }
  @by_scope[scope] = takeover
  true
}

// The most specific takeover applies, whatever its time.
pub fn Takeovers.time_for(self, mill: Str, species: Str) -> Moment? {
  for scope in scopes_covering(mill, species) {
    if @by_scope.get(scope) is some(takeover) { return takeover.at }
  }

  none
}

// The first takeover that has names, and covers none of the supplies.
pub fn Takeovers.first_unmatched(self, supplies: [Supply]) -> Takeover? {
  matched = Set.of(supplies.flat_map(each => scopes_covering(each.mill, each.species)))
  for scope, takeover in @by_scope {
    if scope.mill is not none and not matched.has(scope) { return takeover }
  }

  none
}
