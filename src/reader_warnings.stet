// Finds what looks wrong in a file that has no mistakes.
part of reader

fn Reader.warnings(self) -> List<Text> {
  var named = Set<Party>()
  for request in @requests {
    named.extend(request.included)
    named.extend(request.excluded)
  }

  var warnings = @declared_circles
    .filter(circle => @circles[circle.id].is_empty() and named.has(:circle(circle.id)))
    .map(circle => (circle.line_number, "the circle \"{circle.name}\" has no guests"))
  for request in @requests {
    for party in @left_with_nobody(request) {
      // A declared circle that has no guests already has its warning.
      if party is :circle(id) and id != elders and @circles[id].is_empty() { continue }
      warnings.push((request.line_number, "\"{@name_of(party)}\" puts nobody in this photo"))
    }
  }

  warnings.sort_by_int(warning => warning.0)
  warnings.map(((number, message)) => "line {number}: warning: {message}")
}

// If a photo has people, the guests and circles after its `with` that supply none of them, in the
// order that they're written.
fn Reader.left_with_nobody(self, request: Request) -> Set<Party> {
  claim every party: Party {
    result.has(party)
      == (request.included.has(party)
        and (any guest: GuestId { @asks_for(request, guest) })
        and not any guest: GuestId { @brings(request, party, guest) })
  }

  excluded = @members(request.excluded)
  if request.included.all(party => @are_all_among(party, excluded)) { return Set() }
  Set.of(request.included.filter(party => @are_all_among(party, excluded)))
}

fn Reader.are_all_among(self, party: Party, guests: Set<GuestId>) -> Bool {
  claim result == every guest: GuestId {
    if includes(@parties, @guest_lines, party, guest) { guests.has(guest) }
  }

  match party {
    :guest(id) => guests.has(id)
    :circle(id) => @circles[id].all(guest => guests.has(guest))
  }
}
