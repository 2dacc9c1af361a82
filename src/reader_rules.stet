// What the lines of the file mean, for the reader's claims. None of this is built into the program.
part of reader

// A mistyped name or title is a mistake, and so is a mistyped word before some names, or a likely
// slip in a time.
spec fn Reader.has_no_slip_in(self, line: Line) -> Bool {
  head = line.head
  (if head.keyword == "guest" { is_sound_guest_line(@parties, line) })
    and (if head.keyword == "photo" { is_sound_photo_line(@parties, line) })
    and (if head.keyword is "guest" | "outfit" {
      not has_time_in(key_of(head.value)) and not has_small_hours(line, @settings.start)
    })
    and (if head.keyword == "taken" { @titles.has(key_of(head.value)) and line.clauses.is_empty() })
    and (if head.keyword == "absent" { are_all_guests(@parties, head) and line.clauses.is_empty() })
}

// What the line says is kept as written. No other kind of line adds a guest's line, a photo's line,
// a taken title or an absent guest. `was` is the reader before this line.
spec fn Reader.has_recorded(self, was: Reader, line: Line) -> Bool {
  head = line.head
  @guest_lines == was.guest_lines + (if head.keyword == "guest" { [line] } else { [] })
    and @photo_lines == was.photo_lines + (if head.keyword == "photo" { [line] } else { [] })
    and (if head.keyword == "outfit" {
      has_written_hours(@outfit_ids, line, was.outfits, @outfits)
    })
    and (if head.keyword == "now" { @has_written_now(line) })
    and (every key: Text {
      @taken_titles.has(key)
        == (was.taken_titles.has(key) or (head.keyword == "taken" and key == key_of(head.value)))
    })
    and (every guest: GuestId {
      is_absent(@guests, guest)
        == (is_absent(was.guests, guest)
          or (head.keyword == "absent" and has_name(@parties, head, :guest(guest))))
    })
}

// Every line is judged against the same start, and only their own lines change the outfits or
// `now`.
spec fn Reader.keeps_what_other_lines_said(self, was: Reader, line: Line) -> Bool {
  @settings.start == was.settings.start
    and (line.head.keyword == "outfit" or @outfits == was.outfits)
    and (line.head.keyword == "now" or (@now == was.now and @wearing == was.wearing))
}

// A guest's key leads to the guest who has that name.
spec fn is_declared(guests: [Guest], circle_count: Int, key: Text, party: Party) -> Bool {
  match party {
    :guest(id) => id < guests.size and key_of(guests[id].name) == key
    :circle(id) => id < circle_count
  }
}

spec fn party_called(parties: Map<Text, Party>, name: Str) -> Party? { parties.get(key_of(name)) }

spec fn are_all_known(parties: Map<Text, Party>, clause: Clause) -> Bool {
  every name in split_names(clause) { party_called(parties, name) is not none }
}

spec fn are_all_circles(parties: Map<Text, Party>, clause: Clause) -> Bool {
  every name in split_names(clause) { party_called(parties, name) is some(:circle(_)) }
}

spec fn is_sound_guest_line(parties: Map<Text, Party>, line: Line) -> Bool {
  every clause in line.clauses {
    clause.keyword is "elder" | "arrives" | "leaves"
      or (clause.keyword == "in" and are_all_circles(parties, clause))
  }
}

spec fn is_sound_photo_line(parties: Map<Text, Party>, line: Line) -> Bool {
  every clause in line.clauses {
    clause.keyword == "outfit"
      or (clause.keyword is "with" | "without" and are_all_known(parties, clause))
  }
}

// It has a colon between two digits.
spec fn has_time_in(name: [u8]) -> Bool {
  any at in 1..name.size - 1 {
    '0' <= name[at - 1] <= '9' and name[at] == ':' and '0' <= name[at + 1] <= '9'
  }
}

// One of the line's times is earlier than both 06:00 and the start.
spec fn has_small_hours(line: Line, start: Int) -> Bool {
  any clause in line.clauses {
    clause.keyword is "arrives" | "leaves" | "from" | "until"
      and times.on_clock(clause.value) is some(time)
      and time < 6 * 3600
      and time < start
  }
}

// The time in the last clause that has this keyword, if any does.
spec fn time_after(clauses: [Clause], keyword: Str) -> Int? {
  last = try clauses.last()
  if last.keyword == keyword { return times.on_clock(last.value) }
  time_after(clauses[..clauses.size - 1], keyword)
}

// The line's outfit now has the hours on the line, and the others are as they were.
spec fn has_written_hours(
  ids: Map<Text, OutfitId>,
  line: Line,
  was: [Outfit],
  now: [Outfit],
) -> Bool {
  now.size == was.size and every id, outfit in now {
    if ids.get(key_of(line.head.value)) == id {
      outfit.from == (time_after(line.clauses, "from") else was[id].from)
        and outfit.until == (time_after(line.clauses, "until") else was[id].until)
    } else {
      outfit == was[id]
    }
  }
}

spec fn has_name(parties: Map<Text, Party>, clause: Clause, party: Party) -> Bool {
  opaque

  any name in split_names(clause) { party_called(parties, name) == party }
}

// Whether a clause with this keyword has the party's name.
spec fn mentions(parties: Map<Text, Party>, clauses: [Clause], keyword: Str, party: Party) -> Bool {
  any clause in clauses {
    clause.keyword == keyword and has_name(parties, clause, party)
  }
}

// Whether the clauses of a guest's line put them in this circle.
spec fn joins(parties: Map<Text, Party>, clauses: [Clause], circle: CircleId) -> Bool {
  circle == everyone
    or (circle == elders and any clause in clauses { clause.keyword == "elder" })
    or mentions(parties, clauses, "in", :circle(circle))
}

// Whether the party is this guest, or a circle that they're in.
spec fn includes(
  parties: Map<Text, Party>,
  guest_lines: [Line],
  party: Party,
  guest: GuestId,
) -> Bool {
  match party {
    :guest(id) => id == guest
    :circle(id) => any line in guest_lines {
      party_called(parties, line.head.value) == :guest(guest) and joins(parties, line.clauses, id)
    }
  }
}

// Whether a photo's line has the guest after this keyword, by name or in a circle.
spec fn lists(
  parties: Map<Text, Party>,
  guest_lines: [Line],
  line: Line,
  keyword: Str,
  guest: GuestId,
) -> Bool {
  any party: Party {
    mentions(parties, line.clauses, keyword, party) and includes(parties, guest_lines, party, guest)
  }
}

spec fn is_read_from(parties: Map<Text, Party>, line: Line, request: Request) -> Bool {
  request.title == line.head.value and every party: Party {
    request.included.has(party) == mentions(parties, line.clauses, "with", party)
      and request.excluded.has(party) == mentions(parties, line.clauses, "without", party)
  }
}

// The party has the guest, and the photo doesn't exclude them.
spec fn Reader.brings(self, request: Request, party: Party, guest: GuestId) -> Bool {
  includes(@parties, @guest_lines, party, guest)
    and not any other in request.excluded { includes(@parties, @guest_lines, other, guest) }
}

spec fn Reader.asks_for(self, request: Request, guest: GuestId) -> Bool {
  any party in request.included { @brings(request, party, guest) }
}

spec fn is_absent(guests: [Guest], guest: GuestId) -> Bool {
  guest < guests.size and guests[guest].is_absent
}

spec fn are_all_guests(parties: Map<Text, Party>, clause: Clause) -> Bool {
  every name in split_names(clause) { party_called(parties, name) is some(:guest(_)) }
}

// The party brings someone to the photo, and they're all absent.
spec fn Reader.has_lost(self, request: Request, party: Party) -> Bool {
  (any guest: GuestId { @brings(request, party, guest) }) and every guest: GuestId {
    if @brings(request, party, guest) { is_absent(@guests, guest) }
  }
}

// The time and the outfit are those on the line, and the time isn't before the start.
spec fn Reader.has_written_now(self, line: Line) -> Bool {
  @now is some(now)
    and times.on_clock(line.head.value) == now
    and @settings.start <= now
    and (@outfits.is_empty() or @wearing is not none)
    and (every clause in line.clauses { clause.keyword == "wearing" })
    and if line.clauses.last() is some(clause) {
      @wearing is not none and @wearing == @outfit_ids.get(key_of(clause.value))
    }
}

// They're the outfits from the one being worn on, as written, but nothing holds that one back.
spec fn Reader.are_outfits_left(self, left: [Outfit]) -> Bool {
  worn = @wearing else return left == @outfits
  worn < @outfits.size
    and left.size == @outfits.size - worn
    and left[0].name == @outfits[worn].name
    and left[0].until == @outfits[worn].until
    and left[0].from == 0
    and left[0].change == 0
    and left[1..] == @outfits[worn + 1..]
}

// If there's anyone to call for the photo, it's in the outfit that it asked for, among those left.
spec fn Reader.keeps_outfit(self, request: Request, photo: Photo) -> Bool {
  photo.people.is_empty() or match request.outfit {
    some(asked) => photo.outfit is some(place) and (@wearing else 0) + place == asked
    none => photo.outfit is none
  }
}

// Being taken comes first, then having nobody in it, then absence, and then an outfit that's past.
spec fn Reader.is_status_of(self, request: Request, status: Status) -> Bool {
  if @taken_titles.has(key_of(request.title)) {
    return status is :taken(people)
      and every guest: GuestId { people.has(guest) == @asks_for(request, guest) }
  }

  if not any guest: GuestId { @asks_for(request, guest) } {
    includes_someone = any guest: GuestId {
      any party in request.included { includes(@parties, @guest_lines, party, guest) }
    }

    return if includes_someone { status is :all_excluded } else { status is :nobody_included }
  }

  if any party in request.included { @has_lost(request, party) } {
    return status is :needs_absent(_)
  }

  if request.outfit is some(asked) and @wearing is some(worn) and asked < worn {
    return asked < @outfits.size
      and status is :outfit_is_past(name)
      and name == @outfits[asked].name
  }

  status is :to_take
}
