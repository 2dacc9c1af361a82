// Reads the committee's file. Each line has a keyword, a name or a value, and perhaps some clauses:
//
//     guest Mama Nkechi; elder; in Okafor family, Women's Union; arrives 13:30
part reader_text, reader_names, reader_lines, reader_replan, reader_photos, reader_warnings
part reader_rules

import unicode
import ./rules
import ./times { Seconds, Time }
import ./wedding { ElderWeight, Guest, GuestId, Outfit, OutfitId, Photo, Settings, Status, Wedding }

const after_midnight = "For 01:30 the next morning, write 25:30"

// Every mistake in the file, in order, so that they can all be mended at once.
pub data Mistakes { messages: List<Text> }

// What's wrong with one line.
data Mistake { message: Text }

// A circle is a family, an association or any other set of guests that has a name.
type CircleId = Size
type Party = guest(GuestId) | circle(CircleId)

const everyone: CircleId = 0
const elders: CircleId = 1

fn is_built_in(circle: CircleId) -> Bool { circle == everyone or circle == elders }

// A circle that isn't built in.
data DeclaredCircle { id: CircleId, name: Text, line_number: Int }

// A photo as it was written, before the circles have all their members.
data Request {
  line_number: Int,
  title: Text,
  included: List<Party>,
  excluded: List<Party>,
  outfit: OutfitId?,
}

// The keys of the Maps and Sets are from `key_of`.
type Reader {
  parties: Map<Text, Party> =
    Map.of_pairs([("everyone", Party.circle(everyone)), ("elders", Party.circle(elders))]),
  outfit_ids: Map<Text, OutfitId> = Map(),
  titles: Set<Text> = Set(),
  outfits_by_title: Map<Text, OutfitId> = Map(),  // of the photos that ask for one
  taken_titles: Set<Text> = Set(),
  settings_given: Set<Text> = Set(),
  settings: Settings = Settings { start: 0 },
  guests: List<Guest> = [],
  circles: List<List<GuestId>> = [[], []],
  declared_circles: List<DeclaredCircle> = [],
  outfits: List<Outfit> = [],
  requests: List<Request> = [],
  now: Time? = none,
  wearing: OutfitId? = none,

  // The lines of each kind that `describe` has accepted.
  guest_lines: ProofOnly<List<Line>> = proof_only([]),
  photo_lines: ProofOnly<List<Line>> = proof_only([]),
}
  claim @parties.get("everyone") == :circle(everyone) and @parties.get("elders") == :circle(elders)
  claim every key, party in @parties { is_declared(@guests, @circles.size, key, party) }
  claim every key, party in @parties {
    every other_key, other in @parties { key == other_key or party != other }
  }
  claim rules.keeps_whole_minutes(@guests)
  claim every _, id in @outfit_ids { id < @outfits.size }
  claim every _, id in @outfits_by_title { id < @outfits.size }
  claim if @wearing is some(id) { id < @outfits.size }

  // Each circle has just the guests whose lines put them in it.
  claim every circle in 0..@circles.size {
    every guest: GuestId {
      @circles[circle].has(guest) == includes(@parties, @guest_lines, :circle(circle), guest)
    }
  }

  claim every circle in @circles {
    every guest in circle { guest < @guests.size }
  }

  // Each request has just the names on its line.
  claim @requests.size == @photo_lines.size
  claim every at, request in @requests { is_read_from(@parties, @photo_lines[at], request) }
  claim every request in @requests {
    every party in request.included {
      if party is :guest(id) { id < @guests.size }
    }
  }
  claim every request in @requests {
    if request.outfit is some(id) { id < @outfits.size }
  }

// Fails with Mistakes. A name may be used above the line that declares it, so this takes two
// passes. Only the second splits up a whole line, since the pieces of them all would take far more
// memory than the file.
pub fn read(file: [u8]) -> Wedding {
  claim if succeeds {
    rules.is_valid(result)
      and rules.is_up_to_date(result)
      and rules.keeps_whole_minutes(result.guests)
  }

  // No line is passed over for having a mistake.
  claim if succeeds { Reader.declare never failed and Reader.describe never failed }

  var reader = Reader {}, lines = List<(Int, Str)>(), mistakes = List<(Int, Text)>(), line_count = 0
  var taken_lines = List<(Int, Str)>()
  for bytes in lines_of(file) {
    line_count += 1
    {
      text = printable_text(without_byte_order_marks(bytes)) else continue
      head = first_clause(text) else continue
      reader.declare(head, line_count)
      edit queue = if head.keyword == "taken" { taken_lines } else { lines }
      queue.push((line_count, text))
    } catch mistake {
      mistakes.push((line_count, mistake.message))
    }
  }

  // A `taken` line is checked against its photo's line and the `now` line, so it goes after them.
  lines.append(taken_lines)
  for (number, text) in lines {
    invariant (Reader.declare never failed and Reader.describe never failed)
      or not mistakes.is_empty()

    reader.describe(split_line(number, text)) catch mistake {
      mistakes.push((number, mistake.message))
    }
  }

  var messages = mistakes.sorted().map(((number, message)) => "line {number}: {message}")
  if not reader.settings_given.has("start") {
    messages.push("say when the photos begin, in a line such as: start 13:00")
  } else if messages.is_empty() and reader.settings.end <= reader.settings.start {
    messages.push("the end isn't after the start. {after_midnight}")
  }

  if not messages.is_empty() { fail Mistakes { messages } }
  reader.finish()
}

fn Reader.finish(take self) -> Wedding {
  claim rules.is_valid(result) and rules.is_up_to_date(result)
  claim result.settings == Settings { ..@settings, start: @now else @settings.start }
  claim @outfits.is_empty() or @are_outfits_left(result.outfits)

  // Each photo line gives one photo, which asks for those after `with`, less those after `without`.
  // If it's still to take, its people are those of them who aren't absent.
  claim result.guests == @guests and result.photos.size == @photo_lines.size
  claim every at, line in @photo_lines {
    photo = result.photos[at]
    photo.title == line.head.value and every guest: GuestId {
      is_asked = lists(@parties, @guest_lines, line, "with", guest)
        and not lists(@parties, @guest_lines, line, "without", guest)
      photo.absent.has(guest) == (is_asked and is_absent(@guests, guest))
        and photo.people.has(guest)
          == (is_asked and not is_absent(@guests, guest) and photo.status is :to_take)
    }
  }

  claim every at, request in @requests { @is_status_of(request, result.photos[at].status) }
  claim every at, request in @requests { @keeps_outfit(request, result.photos[at]) }

  // Absence never leaves a photo to take with nobody in it, whose reason would be untrue.
  claim every photo in result.photos { (photo.status is :to_take) == not photo.people.is_empty() }

  prove every at, line in @photo_lines {
    every guest: GuestId {
      @asks_for(@requests[at], guest)
        == (lists(@parties, @guest_lines, line, "with", guest)
          and not lists(@parties, @guest_lines, line, "without", guest))
    }
  }

  photos = @requests.map(request => @photo(request))
  (outfits, warnings) = (@outfits_left(), @warnings())
  Wedding {
    settings: Settings { ..@settings, start: @now else @settings.start },
    guests: @guests,
    outfits,
    photos,
    warnings,
    is_replan: @now is not none,
  }
}

fn repeated(name: Str) -> Mistake { Mistake { message: "\"{name}\" is given twice" } }

fn unknown(kind: Str, name: Str) -> Mistake {
  Mistake { message: "there's no {kind} called \"{name}\"" }
}

fn unexpected(clause: Clause, expected: Str) -> Mistake {
  Mistake { message: "expected {expected}, but found \"{clause.keyword}\"" }
}

fn bad_value(clause: Clause, expected: Str) -> Mistake {
  Mistake { message: "{clause.keyword} needs {expected}, but found \"{clause.value}\"" }
}
