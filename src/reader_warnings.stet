// Finds what looks wrong in a file that has no mistakes.
part of reader

fn Reader.warnings(self) -> List<Text> {
  var named = Set<Party>()
  for request in @requests {
    named.extend(request.included)
    named.extend(request.excluded)
  }

  var warnings = @declared_circles
    .filter(it => @is_empty_declared_circle(:circle(it.id)) and named.has(:circle(it.id)))
    .map(circle => (circle.line_number, "the circle \"{circle.name}\" has no guests"))
  for request in @requests {
    for party in @left_with_nobody(request) {
      if @is_empty_declared_circle(party) { continue }
      warnings.push((request.line_number, "\"{@name_of(party)}\" puts nobody in this photo"))
    }
  }

  warnings.sort_by_int(warning => warning.0)
  warnings.map(((number, message)) => "line {number}: warning: {message}")
}

// Such a circle is warned of once, at its own line, and not at each photo. A built-in circle has no
// line, so `elders` is warned of at the photo's. `everyone` is only empty if there are no guests,
// and then no photo has people.
fn Reader.is_empty_declared_circle(self, party: Party) -> Bool {
  party is :circle(id) and not is_built_in(id) and @circles[id].is_empty()
}

// If a photo has people, the guests and circles after its `with` that supply none of them, in the
// order that they're written.
fn Reader.left_with_nobody(self, request: Request) -> Set<Party> {
  claim every party: Party {
    result.has(party)
      == (request.included.has(party)
        and (any guest: GuestId { @asks_for(request, guest) })
        and not any guest: GuestId { @brings(request, party, guest) })
  }

  excluded = @members(request.excluded)
  if request.included.all(party => @supply_from(party, excluded) is :nobody) { return Set() }
  Set.of(request.included.filter(party => @supply_from(party, excluded) is :nobody))
}
