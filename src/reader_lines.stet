// The second pass, which reads each kind of line in full. Those that are added on the day are in
// reader_replan.stet.
part of reader

// A time before this, and before the start, was most likely meant for the next morning.
const dawn: Time = 6 * 3600

// Reads the rest of a line that `declare` accepted.
fn Reader.describe(edit self, line: Line) {
  claim if succeeds { @has_no_slip_in(line) and @has_recorded(old self, line) }
  claim @keeps_what_other_lines_said(old self, line)

  // This isn't left to `declare`, since other lines would be blamed if the name weren't known.
  if line.head.keyword is "guest" | "outfit" { refuse_time_in_name(line.head) }

  var keywords = Set<Text>()
  for clause in line.clauses {
    is_list = clause.keyword is "in" | "with" | "without"
    if not is_list and not keywords.add(clause.keyword) { fail repeated(clause.keyword) }
  }

  match line.head.keyword {
    "guest" => @describe_guest(line)
    "outfit" => @describe_outfit(line)
    "photo" => @describe_photo(line)
    "now" => @describe_now(line)
    _ if not line.clauses.is_empty() => fail unexpected(line.clauses[0], "the end of the line")
    "circle" | "start" => {}
    "taken" => @describe_taken(line.head)
    "absent" => @describe_absent(line.head)
    else => @describe_setting(line.head)
  }

  refuse_small_hours(line, @settings.start)
}

fn refuse_time_in_name(head: Clause) {
  claim fails == has_time_in(key_of(head.value))

  name = key_of(head.value)
  for at in 1..name.size - 1 {
    if name[at] == ':' and name[at - 1].is_digit() and name[at + 1].is_digit() {
      example = if head.keyword == "guest" { "leaves 14:30" } else { "from 16:00" }
      fail Mistake {
        message: "the {head.keyword}'s name has a time in it. "
          + "Take it out, or put a ; before its clause, as in: ; {example}",
      }
    }
  }
}

fn refuse_small_hours(line: Line, start: Time) {
  claim if succeeds { not has_small_hours(line, start) }

  earliest = min(dawn, start)
  for clause in line.clauses {
    if clause.keyword is not "arrives" | "leaves" | "from" | "until" { continue }
    time = read_time(clause)
    if time < earliest {
      fail Mistake {
        message: "{clause.keyword} {clause.value} is before the start. "
          + "For the next morning, write {times.show(time + times.midnight)}, "
          + "or for the same day, {times.show(earliest)} or later",
      }
    }
  }
}

fn Reader.describe_setting(edit self, setting: Clause) {
  match setting.keyword {
    "end" => @settings.end = read_time(setting)
    "pose" => @settings.pose = read_length(setting)
    "step" => @settings.step = read_length(setting)
    "elder-weight" => @settings.elder_weight = read_weight(setting)
    "notice" => @settings.notice = read_length(setting)
    else => panic("declare accepts no other keyword")
  }
}

fn Reader.describe_guest(edit self, line: Line) {
  claim if succeeds { @guest_lines == old @guest_lines + [line] }
  claim if succeeds { is_sound_guest_line(@parties, line) }
  claim every guest: GuestId { is_absent(@guests, guest) == is_absent(old @guests, guest) }

  :guest(id) = @party(line.head.value) else panic("declare added this guest")
  var guest = @guests[id], circles: List<CircleId> = [everyone]
  for at, clause in line.clauses {
    invariant every circle: CircleId {
      circles.has(circle) == joins(@parties, line.clauses[..at], circle)
    }

    match clause.keyword {
      "elder" => {
        if not clause.value.is_empty() { fail bad_value(clause, "nothing after it") }
        guest.is_elder = true
        circles.push(elders)
      }
      "in" => circles += @circles_in(clause)
      "arrives" => guest.arrives = read_time(clause)
      "leaves" => guest.leaves = read_time(clause)
      else => fail unexpected(clause, "elder, in, arrives or leaves")
    }
  }

  if guest.leaves < guest.arrives {
    fail Mistake { message: "the guest leaves before arriving. {after_midnight}" }
  }

  @guests[id] = guest
  enroll(edit @circles, circles, id)
  @guest_lines = proof_only(@guest_lines + [line])
}

fn enroll(edit members: [List<GuestId>], circles: [CircleId], newcomer: GuestId) {
  claim every circle in 0..members.size {
    every guest: GuestId {
      members[circle].has(guest)
        == ((old members)[circle].has(guest) or (guest == newcomer and circles.has(circle)))
    }
  }

  for circle in circles { members[circle].push(newcomer) }
}

fn Reader.describe_outfit(edit self, line: Line) {
  claim if succeeds { has_written_hours(@outfit_ids, line, old @outfits, @outfits) }

  id = @outfit_id(line.head.value)
  edit outfit = @outfits[id]
  spec was = outfit
  for at, clause in line.clauses {
    invariant outfit.from == (time_after(line.clauses[..at], "from") else was.from)
    invariant outfit.until == (time_after(line.clauses[..at], "until") else was.until)

    match clause.keyword {
      "change" if id == 0 => fail Mistake { message: "the first outfit needs no change" }
      "change" => outfit.change = read_length(clause)
      "from" => outfit.from = read_time(clause)
      "until" => outfit.until = read_time(clause)
      else => fail unexpected(clause, "change, from or until")
    }
  }

  if outfit.until < outfit.from {
    fail Mistake { message: "until is earlier than from. {after_midnight}" }
  }

  if id > 0 and not line.clauses.any(clause => clause.keyword == "change") {
    fail Mistake { message: "say how long the change takes, as in: ; change 15m" }
  }
}

fn Reader.describe_photo(edit self, line: Line) {
  claim if succeeds { @photo_lines == old @photo_lines + [line] }
  claim if succeeds { is_sound_photo_line(@parties, line) }

  var request = Request {
    line_number: line.number,
    title: line.head.value,
    included: [],
    excluded: [],
    outfit: none,
  }

  for at, clause in line.clauses {
    invariant if request.outfit is some(id) { id < @outfits.size }
    invariant every party: Party {
      request.included.has(party) == mentions(@parties, line.clauses[..at], "with", party)
        and request.excluded.has(party) == mentions(@parties, line.clauses[..at], "without", party)
    }

    match clause.keyword {
      "with" => request.included += @parties_in(clause)
      "without" => request.excluded += @parties_in(clause)
      "outfit" => request.outfit = @outfit_id(clause.value)
      else => fail unexpected(clause, "with, without or outfit")
    }
  }

  if request.included.is_empty() {
    fail Mistake { message: "say who is in the photo, as in: ; with Ada, Okafor family" }
  }

  if request.outfit is some(id) { @outfits_by_title[key_of(request.title)] = id }
  @requests.push(request)
  @photo_lines = proof_only(@photo_lines + [line])
}
