import ./reader

// Returns the slot of a photo of Ada and Obi that follows one of Ada and Tunde, which was taken in
// the first outfit at 13:10. The arguments are clauses for Obi, two outfits and the photo.
fn second_slot(obi: Str, first_outfit: Str, second_outfit: Str, photo: Str) -> Text {
  wedding = reader.read("""
    start 13:00
    end 15:00
    pose 2m
    step 1m
    guest Ada
    guest Obi; {obi}
    outfit Aso-oke; {first_outfit}
    outfit Lace; change 20m; {second_outfit}
    photo Second; with Ada, Obi; {photo}
    """)
  before = Slot { outfit: 0, called: 47_160, taken: 47_400, headcount: 2, staying: 0 }
  needs = needs_of(wedding, wedding.photos[0])
  slot = next_slot(wedding, turns_of(wedding), before, needs, 1) else return "doesn't fit"
  outfit = wedding.outfits[slot.outfit].name
  "{times.show(slot.called)} to {times.show(slot.taken)} in {outfit}, {slot.staying} staying"
}

test second_slot {
  "", "", "", ""                          => "13:11 to 13:14 in Aso-oke, 1 staying"

  // The stage is only held for five minutes, since these two would step out in less.
  "arrives 13:15", "", "", ""             => "13:15 to 13:18 in Aso-oke, 1 staying"
  "arrives 13:16", "", "", ""             => "13:16 to 13:20 in Aso-oke, 0 staying"

  // A photo may be taken at the last moment, and no later.
  "leaves 13:14", "", "", ""              => "13:11 to 13:14 in Aso-oke, 1 staying"
  "leaves 13:13", "", "", ""              => "doesn't fit"
  "arrives 14:56", "", "", ""             => "14:56 to 15:00 in Aso-oke, 0 staying"
  "arrives 14:57", "", "", ""             => "doesn't fit"
  "", "until 13:14", "", "outfit Aso-oke" => "13:11 to 13:14 in Aso-oke, 1 staying"
  "", "until 13:13", "", "outfit Aso-oke" => "doesn't fit"

  // A change starts once the stage is clear.
  "", "", "", "outfit Lace"               => "13:32 to 13:36 in Lace, 0 staying"
  "", "", "from 14:00", "outfit Lace"     => "14:00 to 14:04 in Lace, 0 staying"
  "", "until 13:13", "", ""               => "13:32 to 13:36 in Lace, 0 staying"
}

test "an earlier outfit isn't put on again" {
  wedding = reader.read(
    "start 13:00\nguest Ada\noutfit A\noutfit B; change 1m\nphoto P; with Ada; outfit A"
  )
  needs = needs_of(wedding, wedding.photos[0])
  turns = turns_of(wedding)
  expect next_slot(wedding, turns, opening(wedding), needs, 0) is not none
  expect next_slot(wedding, turns, Slot { ..opening(wedding), outfit: 1 }, needs, 0) is none
}
