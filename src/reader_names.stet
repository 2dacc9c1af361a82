// The first pass, which takes note of each name and title, and the ways to look them up afterwards.
part of reader

// Takes note of the name that a line introduces, and of the start, which other times are judged by.
fn Reader.declare(edit self, head: Clause, line_number: Int) {
  proved require @guest_lines.is_empty() and @photo_lines.is_empty()
  claim @guest_lines.is_empty() and @photo_lines.is_empty()

  match head.keyword {
    "guest" => {
      @parties[@new_party_key(head)] = :guest(@guests.size)
      @guests.push(Guest { name: head.value })
    }
    "circle" => {
      @parties[@new_party_key(head)] = :circle(@circles.size)
      @declared_circles.push(DeclaredCircle { id: @circles.size, name: head.value, line_number })
      @circles.push([])
    }
    "outfit" => {
      key = declared_key(head)
      if @outfit_ids.has(key) { fail repeated(head.value) }
      @outfit_ids[key] = @outfits.size
      @outfits.push(Outfit { name: head.value })
    }
    "photo" => if not @titles.add(declared_key(head)) { fail repeated(head.value) }
    "start" | "end" | "pose" | "step" | "elder-weight" | "notice" | "now" => {
      if not @settings_given.add(head.keyword) { fail repeated(head.keyword) }
      if head.keyword == "start" { @settings.start = read_time(head) }
    }
    "taken" | "absent" => {}
    else => fail unexpected(
      head,
      "guest, circle, outfit, photo, start, end, pose, step, elder-weight, notice, now, taken "
        + "or absent",
    )
  }
}

fn Reader.new_party_key(self, head: Clause) -> Text {
  key = declared_key(head)
  if head.value.has(',') {
    fail Mistake { message: "a {head.keyword}'s name can't have a comma" }
  }

  if key == "everyone" or key == "elders" {
    fail Mistake { message: "\"{head.value}\" is a built-in circle" }
  }

  if @parties.has(key) { fail repeated(head.value) }
  key
}

fn declared_key(head: Clause) -> Text {
  key = key_of(head.value)
  if key.is_empty() { fail Mistake { message: "the {head.keyword} needs a name" } }
  key
}

// Pasted text can have invisible characters, which mustn't tell two names apart. They stay in the
// name that's printed, since some of them shape its letters or emoji.
fn key_of(name: Str) -> Text {
  if name.is_ascii() { return unicode.name_key(name) }
  visible = unicode.split_where(name, c => unicode.is_default_ignorable(c)).join("")
  unicode.name_key(unicode.words(visible).join(" "))
}

fn Reader.parties_in(self, clause: Clause) -> List<Party> {
  claim if succeeds { are_all_known(@parties, clause) }
  claim if succeeds {
    every party: Party { result.has(party) == has_name(@parties, clause, party) }
  }

  read_names(clause).map(name => @party(name))
}

fn Reader.circles_in(self, clause: Clause) -> List<CircleId> {
  claim if succeeds { are_all_circles(@parties, clause) }
  claim if succeeds {
    every id: CircleId { result.has(id) == has_name(@parties, clause, :circle(id)) }
  }

  read_names(clause).map(name => @declared_circle(name))
}

fn Reader.party(self, name: Str) -> Party {
  @parties.get(key_of(name)) else fail unknown("guest or circle", name)
}

fn Reader.declared_circle(self, name: Str) -> CircleId {
  some(:circle(id)) = @parties.get(key_of(name)) else fail unknown("circle", name)
  if is_built_in(id) {
    fail Mistake { message: "\"{name}\" is a built-in circle, which fills itself" }
  }

  id
}

fn Reader.outfit_id(self, name: Str) -> OutfitId {
  @outfit_ids.get(key_of(name)) else fail unknown("outfit", name)
}

fn Reader.name_of(self, party: Party) -> Text {
  match party {
    :guest(id) => @guests[id].name
    :circle(id) if id == everyone => "everyone"
    :circle(id) if id == elders => "elders"
    :circle(id) => {
      circle =
        @declared_circles.first_where(it => it.id == id) else panic("declare added this circle")
      circle.name
    }
  }
}
