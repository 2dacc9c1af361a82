import random
import ./model
import ./plain_search
import ./reader
import ./samples
import ./sheet
import ./wedding { Guest, Outfit, Photo, Settings }

fn titles_in_order(file: Str) -> Text {
  wedding = reader.read("start 13:00\n{file}")
  best_order(wedding).map(photo => wedding.photos[photo].title[..]).join(" ")
}

test "photos are put in the order of their outfits" {
  expect titles_in_order("""
    guest Ada
    outfit First
    outfit Second; change 5m
    outfit Third; change 5m
    photo C; with Ada; outfit Third
    photo A; with Ada; outfit First
    photo B; with Ada; outfit Second
    """)
    == "A B C"
}

test "a guest who leaves early goes first, and one who arrives late goes last" {
  expect titles_in_order("""
    guest Late; elder; arrives 13:30
    guest Ada; elder
    guest Early; leaves 13:02
    photo Late; with Late
    photo Ada; with Ada
    photo Early; with Early
    """)
    == "Early Ada Late"
}

test "the order is one that the sheet can follow, and no worse than the one requested" (seed: u32) {
  wedding = samples.random_wedding(seed, 10, 8)
  order = best_order(wedding, effort: 1)
  expect sheet.build(wedding, order).shots.map(shot => shot.photo) == order
  expect model.score(wedding, order) <= model.score(wedding, [0, 1, 2, 3, 4, 5, 6, 7])
}

fn expect_no_room_left(wedding: Wedding, order: [PhotoId]) {
  for photo in sheet.build(wedding, order).unscheduled {
    for at in 0..=order.size {
      var longer = copy order
      longer.insert(at, photo)
      expect sheet.build(wedding, longer).shots.size <= order.size
    }
  }
}

test "a photo is only left out if there's no room for it anywhere in the order" (seed: u32) {
  wedding = samples.random_wedding(seed, 10, 8)
  expect_no_room_left(wedding, best_order(wedding, effort: each(0, 1)))
}

// The search seldom leaves a gap in a small wedding, so this starts with nothing but gaps.
test "filling the gaps of an empty order leaves no room" (seed: u32) {
  wedding = samples.random_wedding(seed, 10, 8)
  problem = Problem.of(wedding)
  var empty = Plan.of(problem, [])
  fill_gaps(edit empty, problem)
  expect_no_room_left(problem.wedding, empty.order())
}

test "an elder goes before a few other guests, unless the weight says otherwise" {
  file = """
    guest A
    guest B
    guest C
    guest Mama; elder
    photo Friends; with A, B, C
    photo Mama; with Mama
    """
  expect titles_in_order(file) == "Mama Friends"
  expect titles_in_order("elder-weight 1\n{file}") == "Friends Mama"
}

test "photos that share people go together, even if stepping takes no time" {
  expect titles_in_order("""
    step 0s
    guest A; elder
    guest B
    guest C
    guest D
    guest E
    photo CD; with C, D
    photo AB; with A, B
    photo DE; with D, E
    photo BC; with B, C
    """)
    == "AB BC CD DE"
}

test "if only one of two photos fits, it's the one listed first, even if its elders then wait" {
  expect titles_in_order("""
    end 13:02
    guest Mama; elder
    guest Papa; elder
    guest Friend
    photo Parents; with Mama, Papa
    photo Friend; with Friend
    """)
    == "Parents"
}

test "one late guest's photo doesn't hold up the change and lose two others" {
  expect titles_in_order("""
    end 14:00
    guest Ada
    guest Late; arrives 13:55
    outfit First
    outfit Second; change 10m
    photo Late; with Late; outfit First
    photo A; with Ada; outfit Second
    photo B; with Ada; outfit Second
    """) is "A B" | "B A"
}

// The guests and photos of a run in which each photo shares a guest with the next. The first guest
// is an elder, so there's one best order for them.
fn chain(title: Str, guest: Str, count: Size, outfit: Str) -> Text {
  var lines = "guest {guest} 1; elder\n"
  for n in 1..=count {
    lines.add("guest {guest} {n + 1}\n")
    lines.add("photo {title} {n}; with Ada, {guest} {n}, {guest} {n + 1}; outfit {outfit}\n")
  }

  lines
}

fn numbered(title: Str, count: Size, clauses: Str = "") -> List<Text> {
  List.filled_by(count, at => "{title} {at + 1}{clauses}")
}

// The same photos are taken however they're listed, and as they're written, in just this order.
fn expect_titles(file: Str, titles: [Text]) {
  var wedding = reader.read(file)
  listing = each(0..4)
  var rng = random.new(listing)
  if listing == 1 { wedding.photos.reverse() }
  if listing > 1 { rng.shuffle(edit wedding.photos) }
  taken = best_order(wedding).map(photo => copy wedding.photos[photo].title)
  expect taken.size == titles.size
  expect taken.sorted() == titles.sorted()
  if listing == 0 { expect taken == titles }
}

test "the couple don't wait for a late guest if that would lose an outfit's photos" {
  set_time_limit(120s)
  day = each(
    "start 14:00\nend 15:05\nguest Ada",
    "start 13:00\nnow 14:00; wearing Aso-oke\nguest Ada; leaves 15:05",
  )

  file = """
    {day}
    step 0s
    outfit Aso-oke
    outfit Lace; change 30m
    guest Senator; arrives 14:35
    {numbered("photo Senator", 6, "; with Ada, Senator; outfit Aso-oke").join("\n")}
    {chain("Family", "Cousin", 10, "Aso-oke")}
    {chain("Friends", "Friend", 25, "Lace")}
    """
  expect_titles(file, numbered("Family", 10) + numbered("Friends", 25))
}

test "an outfit is skipped if more photos then fit" {
  set_time_limit(120s)
  file = """
    start 14:00
    end 15:20
    step 0s
    outfit Aso-oke
    outfit Gown; change 20m
    outfit Lace; change 20m
    guest Ada
    {chain("Family", "Cousin", 10, "Aso-oke")}
    {numbered("photo Gown", 25, "; with Ada; outfit Gown").join("\n")}
    {chain("Friends", "Friend", 50, "Lace")}
    """
  expect_titles(file, numbered("Family", 10) + numbered("Friends", 50))
}

// Tries every order that begins with `order`.
fn best_possible_score(wedding: Wedding, order: [PhotoId]) -> (Int, Int, Int) {
  var best = model.score(wedding, order)
  for photo in 0..wedding.photos.size {
    var longer = copy order
    longer.push(photo)
    if sheet.build(wedding, longer).shots.size == longer.size {
      best = min(best, best_possible_score(wedding, longer))
    }
  }

  best
}

// The seeds are fixed in the next two tests, since no search of this kind can promise the best.
test "small weddings get the best order that there is" {
  set_time_limit(120s)
  wedding = samples.random_wedding(each(0..40), 8, 5)
  expect model.score(wedding, best_order(wedding)) == best_possible_score(wedding, [])
}

test "finds room for every photo when the guests' times barely allow it" {
  set_time_limit(120s)
  wedding = samples.tight_wedding(each(0..5), 60, 16)
  expect best_order(wedding, effort: 2).size == 16
}

fn expect_plain_order(wedding: Wedding, effort: Effort) {
  expect best_order(wedding, effort) == plain_search.best_order(wedding, effort)
}

test "gives the plain search's order" (seed: u32, guest_count: u8, photo_count: u8) {
  expect_plain_order(samples.random_wedding(seed, guest_count % 16, photo_count % 12), 1)
}

test "gives the plain search's order when the times are tight" (seed: u32) {
  expect_plain_order(samples.tight_wedding(seed, 30, 10), 1)
}

test "gives the plain search's order when two photos share more people than the table holds" {
  set_time_limit(120s)
  crowd = List.filled_by(66_000, id => Size(id))
  wedding = Wedding {
    settings: Settings { start: 0, step: 1, end: 48 * 3600 },
    guests: List.filled(66_000, Guest { name: "G" }),
    outfits: [Outfit { name: "" }],
    photos: [(0, 65_535), (400, 66_000), (0, 65_534), (0, 66_000)].map(((from, to)) => {
      Photo { title: "P", people: copy crowd[from..to] }
    }),
  }

  expect_plain_order(wedding, 0)
}

test "two short photos beat a long one, and then the lowest sum of places in the list wins" {
  expect titles_in_order("""
    step 1m
    end 13:05
    guest A
    guest B
    guest C
    guest D
    guest E
    photo Long; with C, D, E
    photo A; with A
    photo B; with B
    """) is "A B" | "B A"

  // The only pairs that fit are the 1st and 5th, and the 2nd and 3rd.
  expect titles_in_order("""
    step 1m
    end 13:03
    guest B
    guest C
    guest Gone; leaves 13:00
    photo First; with C
    photo Second; with B
    photo Third; with B
    photo Fourth; with Gone
    photo Fifth; with C
    """) is "Second Third" | "Third Second"
}

test "the couple don't change early, unless a photo names the later outfit" {
  file = """
    guest Ada; arrives 14:00; leaves 14:05
    guest Obi; arrives 14:05; leaves 14:15
    outfit First
    outfit Second; change 20m
    photo Obi; with Obi; outfit Second
    photo Ada; with Ada
    """
  expect titles_in_order(file) == "Obi"
  expect titles_in_order("{file}; outfit Second") == "Ada Obi"
}

// The only pairs that fit are the 1st and 6th, and the 3rd and 5th. If the taken photo lost its
// place, they'd tie, and the pair that keeps no elder waiting would win.
test "a taken photo keeps its place in the list, for choosing what to leave out" {
  expect titles_in_order("""
    step 1m
    end 13:03
    now 13:00
    guest B
    guest C; elder
    photo First; with C
    photo Done; with B
    photo Third; with B
    photo Fourth; with B; without B
    photo Fifth; with B
    photo Sixth; with C
    taken Done
    """) is "First Sixth" | "Sixth First"
}
