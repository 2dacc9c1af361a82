// Reads the committee's file. Each line has a keyword, a name or a value, and perhaps some clauses:
//
//     guest Mama Nkechi; elder; in Okafor family, Women's Union; arrives 13:30
part reader_text, reader_names, reader_replan, reader_rules

import unicode
import ./rules
import ./times { Seconds, Time }
import ./wedding { ElderWeight, Guest, GuestId, Outfit, OutfitId, Photo, Settings, Status, Wedding }

const after_midnight = "For 01:30 the next morning, write 25:30"

// A time before this, and before the start, was most likely meant for the next morning.
const dawn: Time = 6 * 3600

// Every mistake in the file, in order, so that they can all be mended at once.
pub data Mistakes { messages: List<Text> }

// What's wrong with one line.
data Mistake { message: Text }

// A circle is a family, an association or any other set of guests that has a name.
type CircleId = Size
type Party = guest(GuestId) | circle(CircleId)

const everyone: CircleId = 0
const elders: CircleId = 1

// A circle that isn't built in.
data DeclaredCircle { id: CircleId, name: Text, line_number: Int }

// A photo as it was written, before the circles have all their members.
data Request {
  line_number: Int,
  title: Text,
  included: List<Party>,
  excluded: List<Party>,
  outfit: OutfitId?,
}

// The keys of the Maps and Sets are from `key_of`.
type Reader {
  parties: Map<Text, Party> =
    Map.of_pairs([("everyone", Party.circle(everyone)), ("elders", Party.circle(elders))]),
  outfit_ids: Map<Text, OutfitId> = Map(),
  titles: Set<Text> = Set(),
  outfits_by_title: Map<Text, OutfitId> = Map(),  // of the photos that ask for one
  taken_titles: Set<Text> = Set(),
  settings_given: Set<Text> = Set(),
  settings: Settings = Settings { start: 0 },
  guests: List<Guest> = [],
  circles: List<List<GuestId>> = [[], []],
  declared_circles: List<DeclaredCircle> = [],
  outfits: List<Outfit> = [],
  requests: List<Request> = [],
  now: Time? = none,
  wearing: OutfitId? = none,

  // The lines of each kind that `describe` has accepted.
  guest_lines: ProofOnly<List<Line>> = proof_only([]),
  photo_lines: ProofOnly<List<Line>> = proof_only([]),
}
  claim @parties.get("everyone") == :circle(everyone) and @parties.get("elders") == :circle(elders)
  claim every key, party in @parties { is_declared(@guests, @circles.size, key, party) }
  claim every key, party in @parties {
    every other_key, other in @parties { key == other_key or party != other }
  }
  claim rules.keeps_whole_minutes(@guests)
  claim every _, id in @outfit_ids { id < @outfits.size }
  claim every _, id in @outfits_by_title { id < @outfits.size }
  claim if @wearing is some(id) { id < @outfits.size }

  // Each circle has just the guests whose lines put them in it.
  claim every circle in 0..@circles.size {
    every guest: GuestId {
      @circles[circle].has(guest) == includes(@parties, @guest_lines, :circle(circle), guest)
    }
  }

  claim every circle in @circles {
    every guest in circle { guest < @guests.size }
  }

  // Each request has just the names on its line.
  claim @requests.size == @photo_lines.size
  claim every at, request in @requests { is_read_from(@parties, @photo_lines[at], request) }
  claim every request in @requests {
    every party in request.included {
      if party is :guest(id) { id < @guests.size }
    }
  }
  claim every request in @requests {
    if request.outfit is some(id) { id < @outfits.size }
  }

// Fails with Mistakes. A name may be used above the line that declares it, so this takes two
// passes. Only the second splits up a whole line, since the pieces of them all would take far more
// memory than the file.
pub fn read(file: [u8]) -> Wedding {
  claim if succeeds {
    rules.is_valid(result)
      and rules.is_up_to_date(result)
      and rules.keeps_whole_minutes(result.guests)
  }

  // No line is passed over for having a mistake.
  claim if succeeds { Reader.declare never failed and Reader.describe never failed }

  var reader = Reader {}, lines = List<(Int, Str)>(), mistakes = List<(Int, Text)>(), line_count = 0
  var taken_lines = List<(Int, Str)>()
  for bytes in lines_of(file) {
    line_count += 1
    {
      text = printable_text(without_byte_order_marks(bytes)) else continue
      head = first_clause(text) else continue
      reader.declare(head, line_count)
      edit queue = if head.keyword == "taken" { taken_lines } else { lines }
      queue.push((line_count, text))
    } catch mistake {
      mistakes.push((line_count, mistake.message))
    }
  }

  // A `taken` line is checked against its photo's line and the `now` line, so it goes after them.
  lines.append(taken_lines)
  for (number, text) in lines {
    invariant (Reader.declare never failed and Reader.describe never failed)
      or not mistakes.is_empty()

    reader.describe(split_line(number, text)) catch mistake {
      mistakes.push((number, mistake.message))
    }
  }

  var messages = mistakes.sorted().map(((number, message)) => "line {number}: {message}")
  if not reader.settings_given.has("start") {
    messages.push("say when the photos begin, in a line such as: start 13:00")
  } else if messages.is_empty() and reader.settings.end <= reader.settings.start {
    messages.push("the end isn't after the start. {after_midnight}")
  }

  if not messages.is_empty() { fail Mistakes { messages } }
  reader.finish()
}

// Reads the rest of a line that `declare` accepted.
fn Reader.describe(edit self, line: Line) {
  claim if succeeds {
    @guest_lines == old @guest_lines + (if line.head.keyword == "guest" { [line] } else { [] })
      and @photo_lines
        == old @photo_lines + (if line.head.keyword == "photo" { [line] } else { [] })
  }

  // A mistyped name is a mistake, and so is a mistyped word before some names.
  claim if succeeds and line.head.keyword == "guest" { is_sound_guest_line(@parties, line) }
  claim if succeeds and line.head.keyword == "photo" { is_sound_photo_line(@parties, line) }

  // So is a likely slip in a time. Every line is judged against the same start.
  claim if succeeds and line.head.keyword is "guest" | "outfit" {
    not has_time_in(key_of(line.head.value)) and not has_small_hours(line, @settings.start)
  }

  claim @settings.start == old @settings.start

  // An outfit's hours are kept as written, and no other line changes them.
  claim if succeeds and line.head.keyword == "outfit" {
    has_written_hours(@outfit_ids, line, old @outfits, @outfits)
  }

  claim line.head.keyword == "outfit" or @outfits == old @outfits

  // The lines that are added on the day are kept as written, and no other line changes what they
  // say.
  claim if succeeds and line.head.keyword == "now" { @has_written_now(line) }
  claim line.head.keyword == "now" or (@now == old @now and @wearing == old @wearing)
  claim if succeeds {
    every key: Text {
      @taken_titles.has(key)
        == ((old @taken_titles).has(key)
          or (line.head.keyword == "taken" and key == key_of(line.head.value)))
    }
  }

  claim if succeeds {
    every guest: GuestId {
      is_absent(@guests, guest)
        == (is_absent(old @guests, guest)
          or (line.head.keyword == "absent" and has_name(@parties, line.head, :guest(guest))))
    }
  }

  // A mistyped title or name on one of them is a mistake too.
  claim if succeeds and line.head.keyword == "taken" {
    @titles.has(key_of(line.head.value)) and line.clauses.is_empty()
  }

  claim if succeeds and line.head.keyword == "absent" {
    are_all_guests(@parties, line.head) and line.clauses.is_empty()
  }

  // This isn't left to `declare`, since other lines would be blamed if the name weren't known.
  if line.head.keyword is "guest" | "outfit" { refuse_time_in_name(line.head) }

  var keywords = Set<Text>()
  for clause in line.clauses {
    is_list = clause.keyword is "in" | "with" | "without"
    if not is_list and not keywords.add(clause.keyword) { fail repeated(clause.keyword) }
  }

  match line.head.keyword {
    "guest" => @describe_guest(line)
    "outfit" => @describe_outfit(line)
    "photo" => @describe_photo(line)
    "now" => @describe_now(line)
    _ if not line.clauses.is_empty() => fail unexpected(line.clauses[0], "the end of the line")
    "circle" | "start" => {}
    "taken" => @describe_taken(line.head)
    "absent" => @describe_absent(line.head)
    else => @describe_setting(line.head)
  }

  refuse_small_hours(line, @settings.start)
}

fn refuse_time_in_name(head: Clause) {
  claim fails == has_time_in(key_of(head.value))

  name = key_of(head.value)
  for at in 1..name.size - 1 {
    if name[at] == ':' and name[at - 1].is_digit() and name[at + 1].is_digit() {
      example = if head.keyword == "guest" { "leaves 14:30" } else { "from 16:00" }
      fail Mistake {
        message: "the {head.keyword}'s name has a time in it. "
          + "Take it out, or put a ; before its clause, as in: ; {example}",
      }
    }
  }
}

fn refuse_small_hours(line: Line, start: Time) {
  claim if succeeds { not has_small_hours(line, start) }

  earliest = min(dawn, start)
  for clause in line.clauses {
    if clause.keyword is not "arrives" | "leaves" | "from" | "until" { continue }
    time = read_time(clause)
    if time < earliest {
      fail Mistake {
        message: "{clause.keyword} {clause.value} is before the start. "
          + "For the next morning, write {times.show(time + times.midnight)}, "
          + "or for the same day, {times.show(earliest)} or later",
      }
    }
  }
}

fn Reader.describe_setting(edit self, setting: Clause) {
  match setting.keyword {
    "end" => @settings.end = read_time(setting)
    "pose" => @settings.pose = read_length(setting)
    "step" => @settings.step = read_length(setting)
    "elder-weight" => @settings.elder_weight = read_weight(setting)
    "notice" => @settings.notice = read_length(setting)
    else => panic("declare accepts no other keyword")
  }
}

fn Reader.describe_guest(edit self, line: Line) {
  claim if succeeds { @guest_lines == old @guest_lines + [line] }
  claim if succeeds { is_sound_guest_line(@parties, line) }
  claim every guest: GuestId { is_absent(@guests, guest) == is_absent(old @guests, guest) }

  :guest(id) = @party(line.head.value) else panic("declare added this guest")
  var guest = @guests[id], circles: List<CircleId> = [everyone]
  for at, clause in line.clauses {
    invariant every circle: CircleId {
      circles.has(circle) == joins(@parties, line.clauses[..at], circle)
    }

    match clause.keyword {
      "elder" => {
        if not clause.value.is_empty() { fail bad_value(clause, "nothing after it") }
        guest.is_elder = true
        circles.push(elders)
      }
      "in" => circles += @circles_in(clause)
      "arrives" => guest.arrives = read_time(clause)
      "leaves" => guest.leaves = read_time(clause)
      else => fail unexpected(clause, "elder, in, arrives or leaves")
    }
  }

  if guest.leaves < guest.arrives {
    fail Mistake { message: "the guest leaves before arriving. {after_midnight}" }
  }

  @guests[id] = guest
  enroll(edit @circles, circles, id)
  @guest_lines = proof_only(@guest_lines + [line])
}

fn enroll(edit members: [List<GuestId>], circles: [CircleId], newcomer: GuestId) {
  claim every circle in 0..members.size {
    every guest: GuestId {
      members[circle].has(guest)
        == ((old members)[circle].has(guest) or (guest == newcomer and circles.has(circle)))
    }
  }

  for circle in circles { members[circle].push(newcomer) }
}

fn Reader.describe_outfit(edit self, line: Line) {
  claim if succeeds { has_written_hours(@outfit_ids, line, old @outfits, @outfits) }

  id = @outfit_id(line.head.value)
  edit outfit = @outfits[id]
  spec was = outfit
  for at, clause in line.clauses {
    invariant outfit.from == (time_after(line.clauses[..at], "from") else was.from)
    invariant outfit.until == (time_after(line.clauses[..at], "until") else was.until)

    match clause.keyword {
      "change" if id == 0 => fail Mistake { message: "the first outfit needs no change" }
      "change" => outfit.change = read_length(clause)
      "from" => outfit.from = read_time(clause)
      "until" => outfit.until = read_time(clause)
      else => fail unexpected(clause, "change, from or until")
    }
  }

  if outfit.until < outfit.from {
    fail Mistake { message: "until is earlier than from. {after_midnight}" }
  }

  if id > 0 and not line.clauses.any(clause => clause.keyword == "change") {
    fail Mistake { message: "say how long the change takes, as in: ; change 15m" }
  }
}

fn Reader.describe_photo(edit self, line: Line) {
  claim if succeeds { @photo_lines == old @photo_lines + [line] }
  claim if succeeds { is_sound_photo_line(@parties, line) }

  var request = Request {
    line_number: line.number,
    title: line.head.value,
    included: [],
    excluded: [],
    outfit: none,
  }

  for at, clause in line.clauses {
    invariant if request.outfit is some(id) { id < @outfits.size }
    invariant every party: Party {
      request.included.has(party) == mentions(@parties, line.clauses[..at], "with", party)
        and request.excluded.has(party) == mentions(@parties, line.clauses[..at], "without", party)
    }

    match clause.keyword {
      "with" => request.included += @parties_in(clause)
      "without" => request.excluded += @parties_in(clause)
      "outfit" => request.outfit = @outfit_id(clause.value)
      else => fail unexpected(clause, "with, without or outfit")
    }
  }

  if request.included.is_empty() {
    fail Mistake { message: "say who is in the photo, as in: ; with Ada, Okafor family" }
  }

  if request.outfit is some(id) { @outfits_by_title[key_of(request.title)] = id }
  @requests.push(request)
  @photo_lines = proof_only(@photo_lines + [line])
}

fn Reader.finish(take self) -> Wedding {
  claim rules.is_valid(result) and rules.is_up_to_date(result)
  claim result.settings == Settings { ..@settings, start: @now else @settings.start }
  claim @outfits.is_empty() or @are_outfits_left(result.outfits)

  // Each photo line gives one photo, which asks for those after `with`, less those after `without`.
  // If it's still to take, its people are those of them who aren't absent.
  claim result.guests == @guests and result.photos.size == @photo_lines.size
  claim every at, line in @photo_lines {
    photo = result.photos[at]
    photo.title == line.head.value and every guest: GuestId {
      is_asked = lists(@parties, @guest_lines, line, "with", guest)
        and not lists(@parties, @guest_lines, line, "without", guest)
      photo.absent.has(guest) == (is_asked and is_absent(@guests, guest))
        and photo.people.has(guest)
          == (is_asked and not is_absent(@guests, guest) and photo.status is :to_take)
    }
  }

  claim every at, request in @requests { @is_status_of(request, result.photos[at].status) }
  claim every at, request in @requests { @keeps_outfit(request, result.photos[at]) }

  // Absence never leaves a photo to take with nobody in it, whose reason would be untrue.
  claim every photo in result.photos {
    if photo.status is :to_take and photo.people.is_empty() { photo.absent.is_empty() }
  }

  prove every at, line in @photo_lines {
    every guest: GuestId {
      @asks_for(@requests[at], guest)
        == (lists(@parties, @guest_lines, line, "with", guest)
          and not lists(@parties, @guest_lines, line, "without", guest))
    }
  }

  photos = @requests.map(request => @photo(request))
  (outfits, warnings) = (@outfits_left(), @warnings())
  Wedding {
    settings: Settings { ..@settings, start: @now else @settings.start },
    guests: @guests,
    outfits,
    photos,
    warnings,
    is_replan: @now is not none,
  }
}

fn Reader.photo(self, request: Request) -> Photo {
  proved require @requests.has(request)
  claim result.title == request.title
  claim @is_status_of(request, result.status) and @keeps_outfit(request, result)
  claim if result.outfit is some(id) { id + (@wearing else 0) < @outfits.size }
  claim rules.is_ascending(result.people)
  claim every guest in result.people { rules.has_come(@guests, guest) }
  claim result.status is :to_take or result.people.is_empty()
  claim if result.status is :to_take and result.people.is_empty() { result.absent.is_empty() }
  claim every guest: GuestId {
    is_asked = @asks_for(request, guest)
    result.absent.has(guest) == (is_asked and is_absent(@guests, guest))
      and result.people.has(guest)
        == (is_asked and not is_absent(@guests, guest) and result.status is :to_take)
  }

  var people = @people(request)
  is_emptied = people.is_empty() and not @members(request.included).is_empty()
  status = @status(request, people)
  absent = people.filter(id => @guests[id].is_absent)

  // These lists are most of the memory, and one that `filter` had grown would have room to spare.
  if not absent.is_empty() { people.retain(id => not @guests[id].is_absent) }
  Photo {
    title: request.title,
    people: if status is :to_take { people } else { [] },
    absent,
    outfit: @place_among_outfits_left(request.outfit),
    is_emptied,
    status,
  }
}

fn Reader.warnings(self) -> List<Text> {
  var named = Set<Party>()
  for request in @requests {
    named.extend(request.included)
    named.extend(request.excluded)
  }

  var warnings = @declared_circles
    .filter(circle => @circles[circle.id].is_empty() and named.has(:circle(circle.id)))
    .map(circle => (circle.line_number, "the circle \"{circle.name}\" has no guests"))
  for request in @requests {
    for party in @left_with_nobody(request) {
      // A declared circle that has no guests already has its warning.
      if party is :circle(id) and id != elders and @circles[id].is_empty() { continue }
      warnings.push((request.line_number, "\"{@name_of(party)}\" puts nobody in this photo"))
    }
  }

  warnings.sort_by_int(warning => warning.0)
  warnings.map(((number, message)) => "line {number}: warning: {message}")
}

// If a photo has people, the guests and circles after its `with` that supply none of them, in the
// order that they're written.
fn Reader.left_with_nobody(self, request: Request) -> Set<Party> {
  claim every party: Party {
    result.has(party)
      == (request.included.has(party)
        and (any guest: GuestId { @asks_for(request, guest) })
        and not any guest: GuestId { @brings(request, party, guest) })
  }

  excluded = @members(request.excluded)
  if request.included.all(party => @are_all_among(party, excluded)) { return Set() }
  Set.of(request.included.filter(party => @are_all_among(party, excluded)))
}

fn Reader.are_all_among(self, party: Party, guests: Set<GuestId>) -> Bool {
  claim result == every guest: GuestId {
    if includes(@parties, @guest_lines, party, guest) { guests.has(guest) }
  }

  match party {
    :guest(id) => guests.has(id)
    :circle(id) => @circles[id].all(guest => guests.has(guest))
  }
}

fn Reader.people(self, request: Request) -> List<GuestId> {
  proved require @requests.has(request)
  claim rules.is_ascending(result) and every guest in result { guest < @guests.size }
  claim every guest: GuestId { result.has(guest) == @asks_for(request, guest) }

  @members(request.included).difference(@members(request.excluded)).keys().sorted()
}

fn Reader.members(self, parties: [Party]) -> Set<GuestId> {
  claim every guest: GuestId {
    result.has(guest) == any party in parties { includes(@parties, @guest_lines, party, guest) }
  }

  var members = Set<GuestId>()
  for party in parties {
    match party {
      :guest(id) => members.add(id)
      :circle(id) => members.extend(@circles[id])
    }
  }

  members
}

fn repeated(name: Str) -> Mistake { Mistake { message: "\"{name}\" is given twice" } }

fn unknown(kind: Str, name: Str) -> Mistake {
  Mistake { message: "there's no {kind} called \"{name}\"" }
}

fn unexpected(clause: Clause, expected: Str) -> Mistake {
  Mistake { message: "expected {expected}, but found \"{clause.keyword}\"" }
}

fn bad_value(clause: Clause, expected: Str) -> Mistake {
  Mistake { message: "{clause.keyword} needs {expected}, but found \"{clause.value}\"" }
}
