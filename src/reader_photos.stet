// Works out who is in each photo and whether it can go ahead, once every line has been read.
part of reader

fn Reader.photo(self, request: Request) -> Photo {
  proved require @requests.has(request)
  claim result.title == request.title
  claim @is_status_of(request, result.status) and @keeps_outfit(request, result)
  claim if result.outfit is some(id) { id + (@wearing else 0) < @outfits.size }
  claim rules.is_ascending(result.people)
  claim every guest in result.people { rules.has_come(@guests, guest) }
  claim (result.status is :to_take) == not result.people.is_empty()
  claim every guest: GuestId {
    is_asked = @asks_for(request, guest)
    result.absent.has(guest) == (is_asked and is_absent(@guests, guest))
      and result.people.has(guest)
        == (is_asked and not is_absent(@guests, guest) and result.status is :to_take)
  }

  var people = @people(request)
  status = @status(request, people)
  absent = people.filter(id => @guests[id].is_absent)

  // These lists are most of the memory, and one that `filter` had grown would have room to spare.
  if not absent.is_empty() { people.retain(id => not @guests[id].is_absent) }
  Photo {
    title: request.title,
    people: if status is :to_take { people } else { [] },
    absent,
    outfit: @place_among_outfits_left(request.outfit),
    status,
  }
}

fn Reader.people(self, request: Request) -> List<GuestId> {
  proved require @requests.has(request)
  claim rules.is_ascending(result) and every guest in result { guest < @guests.size }
  claim every guest: GuestId { result.has(guest) == @asks_for(request, guest) }

  @members(request.included).difference(@members(request.excluded)).keys().sorted()
}

fn Reader.members(self, parties: [Party]) -> Set<GuestId> {
  claim every guest: GuestId {
    result.has(guest) == any party in parties { includes(@parties, @guest_lines, party, guest) }
  }

  var members = Set<GuestId>()
  for party in parties {
    match party {
      :guest(id) => members.add(id)
      :circle(id) => members.extend(@circles[id])
    }
  }

  members
}

// `people` are all those that the photo asks for. If there are none, no other reason is given.
fn Reader.status(self, request: Request, people: [GuestId]) -> Status {
  proved require @requests.has(request)
  proved require every guest: GuestId { people.has(guest) == @asks_for(request, guest) }
  claim @is_status_of(request, result)

  if @taken_titles.has(key_of(request.title)) { return :taken(people) }
  if people.is_empty() {
    return if @members(request.included).is_empty() { :nobody_included } else { :all_excluded }
  }

  if people.any(id => @guests[id].is_absent) and @first_lost(request) is some(party) {
    return :needs_absent(@name_of(party))
  }

  if request.outfit is some(asked) and @wearing is some(worn) and asked < worn {
    return :outfit_is_past(@outfits[asked].name)
  }

  :to_take
}

// The first guest or circle after `with` that has someone left after `without`, and nobody who
// came.
fn Reader.first_lost(self, request: Request) -> Party? {
  claim result == request.included.first_where(party => @has_lost(request, party))

  excluded = @members(request.excluded)
  for at, party in request.included {
    invariant every earlier in request.included[..at] { not @has_lost(request, earlier) }

    if @supply_from(party, excluded) is :only_absent_guests { return party }
  }

  none
}

// Who a name after `with` brings to a photo, once those after `without` are taken away.
type Supply = nobody | only_absent_guests | someone_who_came

fn Reader.supply_from(self, party: Party, excluded: Set<GuestId>) -> Supply {
  claim (result is :nobody) == every guest: GuestId {
    if includes(@parties, @guest_lines, party, guest) { excluded.has(guest) }
  }

  claim (result is :someone_who_came) == any guest: GuestId {
    includes(@parties, @guest_lines, party, guest)
      and not excluded.has(guest)
      and not is_absent(@guests, guest)
  }

  match party {
    :guest(id) => @supply_among([id], excluded)
    :circle(id) => @supply_among(@circles[id], excluded)
  }
}

fn Reader.supply_among(self, guests: [GuestId], excluded: Set<GuestId>) -> Supply {
  var has_absent = false
  for id in guests {
    if excluded.has(id) { continue }
    if not @guests[id].is_absent { return :someone_who_came }
    has_absent = true
  }

  if has_absent { :only_absent_guests } else { :nobody }
}
