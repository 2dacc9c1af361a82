// The lines that are added on the day, and what they leave to be planned:
//
//     now 15:00; wearing White lace
//     taken The Okafors
//     absent Senator Bello, Uncle Ike
//
// What's left is an ordinary wedding, which starts at `now`, and whose first outfit is the one
// being worn. Every photo keeps its place in the list, since that decides which are left out.
part of reader

fn Reader.describe_now(edit self, line: Line) {
  claim if succeeds { @has_written_now(line) }

  for clause in line.clauses {
    if clause.keyword != "wearing" { fail unexpected(clause, "wearing") }
    @wearing = @outfit_id(clause.value)
  }

  now = read_time(line.head)
  if now < @settings.start {
    fail Mistake { message: "now {line.head.value} is before the start. {after_midnight}" }
  }

  if @wearing is none and @outfits.first() is some(first) {
    fail Mistake { message: "say which outfit the couple have on, as in: ; wearing {first.name}" }
  }

  @now = now
}

fn Reader.describe_taken(edit self, head: Clause) {
  key = key_of(head.value)
  if not @titles.has(key) { fail unknown("photo", head.value) }
  if not @settings_given.has("now") {
    fail Mistake { message: "taken needs the time as well, in a line such as: now 15:00" }
  }

  if @outfits_by_title.get(key) is some(asked) and @wearing is some(worn) and asked > worn {
    fail Mistake {
      message: "the photo needs {@outfits[asked].name}, which comes after {@outfits[worn].name}. "
        + "Is wearing out of date?",
    }
  }

  @taken_titles.add(key)
}

fn Reader.describe_absent(edit self, head: Clause) {
  claim if succeeds { are_all_guests(@parties, head) }
  claim if succeeds {
    every guest: GuestId {
      is_absent(@guests, guest)
        == (is_absent(old @guests, guest) or has_name(@parties, head, :guest(guest)))
    }
  }

  names = read_names(head)
  for at, name in names {
    invariant every guest: GuestId {
      is_absent(@guests, guest)
        == (is_absent(old @guests, guest)
          or any done in names[..at] { party_called(@parties, done) == :guest(guest) })
    }

    party = @parties.get(key_of(name)) else fail unknown("guest", name)
    :guest(id) = party
      else fail Mistake { message: "absent needs guests, but \"{name}\" is a circle" }
    @guests[id].is_absent = true
  }
}

// The outfit being worn has had its change and its turn, so only its `until` still counts.
fn Reader.outfits_left(self) -> List<Outfit> {
  claim if @outfits.is_empty() { result.size == 1 } else { @are_outfits_left(result) }

  if @outfits.is_empty() { return [Outfit { name: "" }] }
  worn = @wearing else return @outfits
  var left = copy @outfits[worn..]
  left[0] = Outfit { name: @outfits[worn].name, until: @outfits[worn].until }
  left
}

// Returns none for an outfit that's past.
fn Reader.place_among_outfits_left(self, outfit: OutfitId?) -> OutfitId? {
  OutfitId.of((try outfit) - (@wearing else 0))
}
