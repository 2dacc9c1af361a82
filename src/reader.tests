const family = """
  # Names may be used before they're declared.
  photo All Okafors; with Okafors
  photo Grown-ups; with everyone; without Children; outfit Lace
  photo Seniors #1; with elders, Tunde, tunde
  photo Barred; without Children; with Obi, Ada

  start 13:00
  circle Okafors
  circle Children
  outfit Aso-oke; until 15:00
  outfit Lace; change 20m; from 15:30
  guest Ada; in Okafors
  guest Tunde
  guest Mama Nkechi; elder; in Okafors; arrives 13:30; leaves 16:00
  guest Obi; in Okafors, Children
  """

fn mistakes_in(text: Str) -> List<Text> {
  _ = read(text) catch mistakes { return mistakes.messages }
  []
}

test "a photo has those who are included, less those who are excluded" {
  expect read(family).photos == [
    Photo { title: "All Okafors", people: [0, 2, 3] },
    Photo { title: "Grown-ups", people: [0, 1, 2], outfit: 1 },
    Photo { title: "Seniors #1", people: [1, 2] },
    Photo { title: "Barred", people: [0] },
  ]
}

test "guests and outfits keep their times" {
  wedding = read(family)
  expect wedding.guests[1] == Guest { name: "Tunde" }
  expect wedding.guests[2]
    == Guest { name: "Mama Nkechi", is_elder: true, arrives: 48_600, leaves: 57_600 }
  expect wedding.outfits == [
    Outfit { name: "Aso-oke", until: 54_000 },
    Outfit { name: "Lace", change: 1200, from: 55_800 },
  ]
}

test "settings have defaults, apart from the start" {
  expect read("start 13:00").settings
    == Settings { start: 46_800, end: 86_400, pose: 60, step: 3, elder_weight: 10 }
  expect read("start 01:00\nend 02:00\npose 2m\nstep 5s\nelder-weight 4").settings
    == Settings { start: 3600, end: 7200, pose: 120, step: 5, elder_weight: 4 }
  expect mistakes_in("") == ["say when the photos begin, in a line such as: start 13:00"]
  expect mistakes_in("start 20:00\nend 01:00")
    == ["the end isn't after the start. For 01:30 the next morning, write 25:30"]
}

test "there's only a notice if a line gives one, even of no time at all" {
  expect read("start 13:00").settings.notice is none
  expect read("start 13:00\nnotice 0s").settings.notice == 0
  expect read("Notice 10m\nstart 13:00").settings == Settings { start: 46_800, notice: 600 }
}

test "case, spacing, line endings and the way that an accent was typed don't matter" {
  wedding = read(
    "\u{feff}Start 13:00\r\nGUEST  Chief\tỌlá ;\r\nphoto P; With chief\u{a0}o\u{323}la\u{301}\r\n"
  )
  expect wedding.guests[0].name == "Chief Ọlá" and wedding.photos[0].people == [0]
}

test "a soft line break doesn't hide a photo in a comment, or join two guests" {
  wedding = read("start 13:00\nguest Ada\u{b}guest Obi\n# Family\u{2028}photo P; with everyone\n")
  expect wedding.photos == [Photo { title: "P", people: [0, 1] }]
  expect wedding.guests.map(guest => guest.name[..]) == ["Ada", "Obi"]
}

// These are all of the breaks that Unicode says must end a line.
table LineEnd         | text: Str {
  line_feed           | "\n"
  windows             | "\r\n"
  carriage_return     | "\r"
  vertical_tab        | "\u{b}"
  form_feed           | "\u{c}"
  next_line           | "\u{85}"
  line_separator      | "\u{2028}"
  paragraph_separator | "\u{2029}"
}

type LineKind = blank | comment | guest | photo | mistake

// A line begins with two byte-order marks if an empty file was joined on just before it.
type MarkCount = Int where 0 <= it <= 2

test "every line is read and numbered, however the lines begin and end" (
  lines: List<(MarkCount, LineKind, LineEnd)>,
) {
  has_mistakes = each(false, true)
  var file = "start 13:00\n", guests = List<Text>(), titles = List<Text>(), wrong = List<Text>()
  for at, (marks, kind, end) in lines {
    file.add("\u{feff}".repeat(marks))
    name = "Åsa’s ₨… {at}"  // Its UTF-8 has some of the same bytes as the line ends'.
    file.add(match kind {
      :comment => "# {name}"
      :guest => {
        guests.push(name)
        "guest {name}"
      }
      :photo => {
        titles.push(name)
        "photo {name}; with everyone"
      }
      :mistake if has_mistakes => {
        wrong.push("line {at + 2}: the guest needs a name")
        "guest"
      }
      else => " "
    })

    file.add(end.text)
  }

  expect mistakes_in(file) == wrong
  if not wrong.is_empty() { return }
  wedding = read(file)
  expect wedding.guests.map(guest => copy guest.name) == guests
  expect wedding.photos.map(photo => copy photo.title) == titles
}

test "a zero-width space doesn't make a second guest, who escapes an exclusion" {
  file = "start 13:00\ncircle Kin\nguest Ada\u{200b}; in Kin\nphoto P; with Kin; without Ada\n"
  expect mistakes_in(file + "guest Ada") == [`line 5: "Ada" is given twice`]
  expect read(file).photos[0].people == []
}

// Some of each kind: spaces, joiners, a soft hyphen, a byte-order mark and an emoji's selector.
const invisible = "\u{200b}\u{200c}\u{200d}\u{2060}\u{ad}\u{34f}\u{feff}\u{fe0f}"

// Adds invisible characters, alone or between spaces, so that it still reads the same.
fn disguised(name: Str, picks: [(u8, u8)]) -> Text {
  marks = invisible.char_list()
  var pieces = " {name} ".char_list().map(c => "{c}")
  for (place, mark) in picks {
    edit piece = pieces[place % pieces.size]
    piece = "{piece}{marks[mark % marks.size]}{if piece == " " { " " } else { "" }}"
  }

  pieces.join("")
}

test "names that read the same are the same name" (declared: List<(u8, u8)>, used: List<(u8, u8)>) {
  name = "Mama O\u{323}lá"
  (first, second) = (disguised(name, declared), disguised(name, used))
  keyword = each("guest", "circle", "outfit", "photo")
  (clauses, use) = match keyword {
    "guest" => ("", "photo P; with everyone; without {second}")
    "circle" => ("", "guest Obi; in {second}")
    "outfit" => ("", "photo P; with everyone; outfit {second}")
    else => ("; with everyone", "")
  }

  file = "start 13:00\n{keyword} {first}{clauses}\n{use}\n"
  expect mistakes_in(file) == []
  [twice] = mistakes_in("{file}{keyword} {second}{clauses}") else panic("expected one mistake")
  expect twice.starts_with("line 4: ") and twice.ends_with("is given twice")
  expect mistakes_in("{file}{keyword} {disguised("", used)}")
    == ["line 4: the {keyword} needs a name"]
}

fn plain_clause(text: Str) -> Clause? {
  words = unicode.words(text)
  keyword = try words.first()
  Clause { keyword: keyword.lower_ascii(), value: words[1..].join(" ") }
}

test "a clause is split at any run of spaces" (picks: List<u8>) {
  pieces = ["In", "a", " ", " ", "\t", "\u{a0}", "Ọ", "~"]
  text = picks.map(pick => pieces[pick % 8]).join("")
  expect split_clause(text) == plain_clause(text)
}

test "every mistake is reported, and one doesn't cause others" {
  expect mistakes_in("start 13:00\nguest Ada; arrives 2pm\nphoto P; with Ada\nguest Ada") == [
    "line 2: arrives needs a 24-hour time such as 09:30 or 14:00, but found \"2pm\"",
    "line 4: \"Ada\" is given twice",
  ]
}

// Returns what's wrong with a line that follows some good ones.
fn mistake(line: Str) -> Text {
  good = "start 13:00\ncircle Kin\nguest Ada\noutfit Lace\nphoto Bride; with Ada\n"
  mistakes_in(good + line).join("\n").trim_prefix("line 6: ")
}

test mistake {
  "guest Obi; in Kim"                      => `there's no circle called "Kim"`
  "guest Obi; in Ada"                      => `there's no circle called "Ada"`
  "photo P; with Adda"                     => `there's no guest or circle called "Adda"`
  "photo P; with Kin; without Adda"        => `there's no guest or circle called "Adda"`
  "photo P; with Kin; outfit Lacy"         => `there's no outfit called "Lacy"`
  "photo P; with Kin,, Ada"                => `with needs names with commas between, but found "Kin,, Ada"`
  "photo P; with Kin; withot Ada"          => `expected with, without or outfit, but found "withot"`
  "photo P"                                => "say who is in the photo, as in: ; with Ada, Okafor family"
  "photo bride; with Kin"                  => `"bride" is given twice`
  "photo ; with Kin"                       => "the photo needs a name"
  "circle ADA"                             => `"ADA" is given twice`
  "circle Elders"                          => `"Elders" is a built-in circle`
  "circle Friends; with Ada"               => `expected the end of the line, but found "with"`
  "guest Obi, SAN"                         => "a guest's name can't have a comma"
  "guest Obi; in elders"                   => `"elders" is a built-in circle, which fills itself`
  "guest Obi; elder no"                    => `elder needs nothing after it, but found "no"`
  "guest Obi; comes 14:00"                 => `expected elder, in, arrives or leaves, but found "comes"`
  "guest Obi; leaves 14:00; leaves 15:00"  => `"leaves" is given twice`
  "guest Obi; arrives 14:00; leaves 02:00" => "the guest leaves before arriving. {after_midnight}"
  "guest Obi\u{1b}[2J"                     => "the line has a control character or a direction mark"
  "outfit lace"                            => `"lace" is given twice`
  "outfit Gown"                            => "say how long the change takes, as in: ; change 15m"
  "outfit Gown; change 15"                 => `change needs a length such as 45s or 15m, but found "15"`
  "outfit Gown; at 15:00"                  => `expected change, from or until, but found "at"`
  "outfit Gown; from 15:00; until 14:00"   => "until is earlier than from. {after_midnight}"
  "now 14:00"                              => "say which outfit the couple have on, as in: ; wearing Lace"
  "now 12:59; wearing Lace"                => "now 12:59 is before the start. {after_midnight}"
  "now 2pm; wearing Lace"                  => `now needs a 24-hour time such as 09:30 or 14:00, but found "2pm"`
  "now 14:00; wearing Lacy"                => `there's no outfit called "Lacy"`
  "now 14:00; outfit Lace"                 => `expected wearing, but found "outfit"`
  "now 14:00; wearing Lace; wearing Lace"  => `"wearing" is given twice`
  "taken Bride"                            => "taken needs the time as well, in a line such as: now 15:00"
  "taken"                                  => `there's no photo called ""`
  "taken Bride; outfit Lace"               => `expected the end of the line, but found "outfit"`
  "absent Ada, Adda"                       => `there's no guest called "Adda"`
  "absent Elders"                          => `absent needs guests, but "Elders" is a circle`
  "absent"                                 => `absent needs names with commas between, but found ""`
  "absent Ada; until 15:00"                => `expected the end of the line, but found "until"`
  "start 14:00"                            => `"start" is given twice`
  "elder-weight 0"                         => `elder-weight needs a number from 1 to 1000, but found "0"`
  "notice"                                 => `notice needs a length such as 45s or 15m, but found ""`
  "notice 10"                              => `notice needs a length such as 45s or 15m, but found "10"`
  "notice -5m"                             => `notice needs a length such as 45s or 15m, but found "-5m"`
  "notice 10m; elder"                      => `expected the end of the line, but found "elder"`
}

test "other mistakes" {
  expect mistake("gest Obi").starts_with("expected guest, circle, outfit, photo, start")
  expect mistakes_in("start 13:00\noutfit Lace; change 5m")
    == ["line 2: the first outfit needs no change"]
  expect read(concat(["start 13:00\nguest ", [0xff]])) fails Mistakes {
    messages: ["line 2: the line isn't UTF-8"],
  }
}

test "a name is refused just when it's a guest's or an outfit's, with a colon between digits" (
  picks: List<u8>,
) {
  pieces = ["0", "9", ":", ":", " ", "Ọ", "\u{200b}", "."]
  name = "A" + picks.map(pick => pieces[pick % 8]).join("")
  keyword = each("guest", "outfit", "circle", "photo")

  // The other lines rely on this one, and mustn't be blamed for its mistake.
  rest = match keyword {
    "outfit" => "\noutfit Gown; change 5m\nphoto P; with everyone; outfit {name}"
    "photo" => "; with everyone"
    else => "\nphoto P; with {name}"
  }

  mistakes = mistakes_in("start 13:00\n{keyword} {name}{rest}")
  has_time = name.replace("\u{200b}", "").replace("9", "0").contains("0:0")
  expect mistakes.size == Int(has_time and keyword is "guest" | "outfit")
  expect mistakes.all(text => text.starts_with("line 2: the {keyword}'s name has a time in it"))
}

test "a time is refused just when it's before both 06:00 and the start, wherever that's given" (
  start_in_tens: u8,
  time_in_tens: u8,
) {
  start = 600 * Int(start_in_tens % 144)
  time = each(600 * Int(time_in_tens), start, max(start - 60, 0), 6 * 3600, 6 * 3600 - 60)
  clause = each("guest Ada; arrives", "guest Ada; leaves", "outfit A; from", "outfit A; until")
  (line, start_line) = ("{clause} {times.show(time)}", "start {times.show(start)}")
  (file, number) = each(("{line}\n{start_line}", 1), ("{start_line}\n{line}", 2))
  mistakes = mistakes_in(file)
  expect mistakes.size == Int(time < 6 * 3600 and time < start)
  expect mistakes.all(text => {
    text.starts_with("line {number}: ") and text.contains("write {times.show(time + 24 * 3600)}")
  })
}

// The times are in tens of minutes from 06:00.
data OutfitLine { change: u8, from: u8?, until: u8? }

test "every outfit keeps its hours as they were written" (lines: List<OutfitLine>) {
  var file = "start 13:00", outfits = List<Outfit>()
  for id, line in lines {
    var outfit = Outfit { name: "O{id}" }
    file.add("\noutfit O{id}")
    if line.from is some(tens) {
      outfit.from = 6 * 3600 + 600 * Int(tens % 120)
      file.add("; from {times.show(outfit.from)}")
    }

    if line.until is some(tens) {
      outfit.until = max(outfit.from, 6 * 3600) + 600 * Int(tens % 120)
      file.add("; until {times.show(outfit.until)}")
    }

    if id > 0 {
      outfit.change = 60 * Int(line.change)
      file.add("; change {line.change}m")
    }

    outfits.push(outfit)
  }

  expect read(file).outfits == if lines.is_empty() { [Outfit { name: "" }] } else { outfits }
}

test "`now` is given once, may be the start itself, and only needs `wearing` if there are outfits" {
  expect mistakes_in("now 13:00\nstart 13:00") == []
  expect mistakes_in("now 14:00\nstart 13:00\nNOW 14:00") == [`line 3: "now" is given twice`]
  expect mistakes_in("start 13:00\nnow 14:00; wearing Lace")
    == [`line 2: there's no outfit called "Lace"`]
}

test "small hours are judged by the start, and not by `now`" {
  expect mistakes_in("start 01:00\nnow 05:00\nguest Ada; arrives 02:00") == []
}

test "a replan starts at `now`, in the outfit being worn, which keeps only its `until`" {
  wedding = read("""
    now 15:00; wearing lace
    start 13:00
    outfit Aso-oke; from 17:00
    outfit Lace; change 20m; from 16:00; until 18:00
    outfit Gown; change 5m; from 15:30; until 19:00
    guest Ada
    photo Past; with Ada; outfit Aso-oke
    photo Empty; with elders; outfit Aso-oke
    photo Later; with Ada; outfit Gown
    """)
  expect wedding.settings.start == 15 * 3600
  expect wedding.outfits == [
    Outfit { name: "Lace", until: 18 * 3600 },
    Outfit { name: "Gown", change: 300, from: 55_800, until: 19 * 3600 },
  ]
  expect wedding.photos == [
    Photo { title: "Past", people: [], status: :outfit_is_past("Aso-oke") },
    Photo { title: "Empty", people: [], status: :nobody_included },
    Photo { title: "Later", people: [0], outfit: 1 },
  ]
}

test "a mistake on the `now` line or the photo's isn't blamed on `taken`" {
  file = "taken P\nstart 13:00\noutfit A\noutfit B; change 1m\nguest Ada\n"
  rest = each(
    "now 14:00\nphoto P; with Ada; outfit B",
    "now 2pm; wearing B\nphoto P; with Ada; outfit B",
    "photo P; with Adda\nnow 14:00; wearing A",
  )

  [message] = mistakes_in(file + rest) else panic("expected one mistake")
  expect message.starts_with("line 6: ")
}

test "`taken` is refused just for an outfit below the one being worn, wherever the lines are" {
  (asked, worn) = (each(0..3), each(0..3))
  var lines: List<Text> = [
    "photo Us, 8:30; with Ada; outfit O{asked}",
    "now 14:00; wearing O{worn}",
  ]
  if each(false, true) { lines.reverse() }
  at = each(0..3)
  lines.insert(at, "taken us, 8:30")
  outfits = "outfit O0\noutfit O1; change 1m\noutfit O2; change 1m"
  mistakes = mistakes_in("{lines.join("\n")}\nstart 13:00\nguest Ada\n{outfits}")
  expect mistakes.size == Int(asked > worn)
  expect mistakes.all(text => text.starts_with("line {at + 1}: the photo needs O{asked}"))
}

test "absence hides no slip in a guest's times, and adds no warning" {
  file =
    "absent Femi\nstart 13:00\ncircle Old Boys\nphoto P; with Old Boys\nguest Femi; in Old Boys"
  expect read(file).warnings == []
  [slip] = mistakes_in("{file}; arrives 00:30") else panic("expected one mistake")
  expect slip.starts_with("line 5: arrives 00:30 is before the start")
}

test "a byte-order mark inside a line doesn't end it" {
  expect read("start 13:00\n# No line break\u{feff}guest Ada").guests == []
}

// The rest of these tests draw files from three guests, three declared circles and the two that are
// built in. The spelling is the one that's declared.
table Name | spelling: Str {
  ada      | "Ada"
  obi      | "Obi"
  mama     | "Mama"
  kin      | "Kin"
  friends  | "Friends"
  choir    | "Choir"
  everyone | "everyone"
  elders   | "elders"
}

const guest_names: [Name; 3] = [:ada, :obi, :mama]
const circle_names: [Name; 3] = [:kin, :friends, :choir]

data Membership { is_elder: Bool, is_kin: Bool, is_friend: Bool, is_in_choir: Bool }

fn guest_line(id: GuestId, membership: Membership) -> Text {
  var line = "guest {guest_names[id].spelling}"
  if membership.is_kin { line.add("; in kin") }
  if membership.is_elder { line.add("; elder") }
  if membership.is_friend { line.add("; in Friends , friends") }
  if membership.is_in_choir { line.add("; in Choir") }
  line
}

fn stands_for(name: Name, id: GuestId, membership: Membership) -> Bool {
  match name {
    :ada | :obi | :mama => name == guest_names[id]
    :kin => membership.is_kin
    :friends => membership.is_friend
    :choir => membership.is_in_choir
    :everyone => true
    :elders => membership.is_elder
  }
}

// The photo is on line 2, above the names that it uses.
fn file_with_photo(guests: [Membership; 3], clauses: Str) -> Text {
  lines = List.filled_by(3, id => guest_line(id, guests[id]))
    + circle_names.map(name => "circle {name.spelling}")
  "start 13:00\nphoto P; {clauses}\n{lines.join("\n")}"
}

test "any file's photo has those who are included, less those who are excluded" (
  guests: [Membership; 3],
  first: Name,
  more: List<Name>,
  excluded: List<Name>,
) {
  included = [first] + more
  var clauses = excluded.map(name => "without {name.name}")
  clauses.insert(clauses.size / 2, "with {included.map(name => name.name).join(", ")}")
  people = read(file_with_photo(guests, clauses.join(";"))).photos[0].people
  for id, membership in guests {
    is_included = included.any(name => stands_for(name, id, membership))
    is_excluded = excluded.any(name => stands_for(name, id, membership))
    expect people.count(guest => guest == id) == Int(is_included and not is_excluded)
  }
}

test "a name that's a letter short is reported, wherever it is in a list" (
  guests: [Membership; 3],
  others: List<Name>,
  name: Name,
  place: u8,
) {
  typo = name.name[1..]
  var names = others.map(other => other.name)
  names.insert(place % (names.size + 1), typo)
  clauses = "with Ada; {each("with", "without")} {names.join(",")}"
  expect mistakes_in(file_with_photo(guests, clauses))
    == ["line 2: there's no guest or circle called \"{typo}\""]
}

test "any file's photo goes ahead without its absent people, unless that loses one of its names" (
  guests: [Membership; 3],
  are_absent: [Bool; 3],
  first: Name,
  more: List<Name>,
  excluded: Name?,
) {
  included = [first] + more
  var clauses = included.map(name => "with {name.name}").join("; ")
  if excluded is some(name) { clauses.add("; without {name.name}") }
  var file = file_with_photo(guests, clauses), asked = List<GuestId>(), has_included = false
  for id, membership in guests {
    if are_absent[id] { file.add("\nabsent {guest_names[id].name}") }
    if not included.any(name => stands_for(name, id, membership)) { continue }
    has_included = true
    if not (excluded is some(name) and stands_for(name, id, membership)) { asked.push(id) }
  }

  lost = included.first_where(name => {
    group = asked.filter(id => stands_for(name, id, guests[id]))
    not group.is_empty() and group.all(id => are_absent[id])
  })

  photo = read(file).photos[0]
  expect photo.absent == asked.filter(id => are_absent[id])
  if lost is some(name) {
    expect photo.people == []
    expect photo.status is :needs_absent(needed) and needed == name.spelling
  } else if asked.is_empty() {
    expect photo.people == []
    expect photo.status == if has_included { :all_excluded } else { :nobody_included }
  } else {
    expect photo.people == asked.filter(id => not are_absent[id]) and photo.status == :to_take
  }
}

data Wish { first: Name, others: List<Name>, excluded: Name?, is_taken: Bool }

// Each photo comes just above one of the circles, and its names are written in upper case.
test "each name that puts nobody in a photo that has people is warned of, once and in order" (
  guests: [Membership; 3],
  are_absent: [Bool; 3],
  wishes: [Wish; 3],
) {
  ids: List<GuestId> = [0, 1, 2]
  empty_circles = circle_names.filter(name => not ids.any(id => stands_for(name, id, guests[id])))
  var file = "start 13:00\nnow 14:00\n", rest = "", expected = List<Text>()
  for id, membership in guests {
    rest.add("{guest_line(id, membership)}\n")
    if are_absent[id] { rest.add("absent {guest_names[id].name}\n") }
  }

  for at, wish in wishes {
    (included, circle) = ([wish.first] + wish.others, circle_names[at])
    file.add("photo P{at}; with {included.map(name => name.name.upper_ascii()).join(", ")}")
    if wish.excluded is some(name) { file.add("; without {name.name}") }
    file.add("\ncircle {circle.spelling}\n")
    if wish.is_taken { rest.add("taken P{at}\n") }

    people = ids.filter(id => {
      included.any(name => stands_for(name, id, guests[id]))
        and not (wish.excluded is some(name) and stands_for(name, id, guests[id]))
    })

    for name in Set.of(included) {
      if people.is_empty() or people.any(id => stands_for(name, id, guests[id])) { continue }
      if empty_circles.has(name) { continue }
      expected.push("line {3 + 2 * at}: warning: \"{name.spelling}\" puts nobody in this photo")
    }

    is_named =
      wishes.any(it => it.first == circle or it.others.has(circle) or it.excluded == circle)
    if is_named and empty_circles.has(circle) {
      expected.push("line {4 + 2 * at}: warning: the circle \"{circle.spelling}\" has no guests")
    }
  }

  expect read(file + rest).warnings == expected
}
