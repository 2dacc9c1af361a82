// The terms in which the sheet's claims are stated. None of this is built into the program.
import ./timing { Slot }
import ./wedding { Wedding }

pub spec fn is_there(wedding: Wedding, guest: Int, time: Int) -> Bool {
  0 <= guest < wedding.guests.size
    and wedding.guests[guest].arrives <= time <= wedding.guests[guest].leaves
}

// The photo's people are all there for the whole slot, and it's in the outfit that was asked for.
pub spec fn suits(wedding: Wedding, photo: Int, slot: Slot) -> Bool {
  0 <= photo < wedding.photos.size
    and wedding.settings.start <= slot.called
    and slot.called + wedding.settings.pose <= slot.taken <= wedding.settings.end
    and (every guest in wedding.photos[photo].people {
      is_there(wedding, guest, slot.called) and is_there(wedding, guest, slot.taken)
    })
    and (if wedding.photos[photo].outfit is some(asked) { slot.outfit == asked })
    and slot.outfit < wedding.outfits.size
    and wedding.outfits[slot.outfit].from <= slot.called
    and slot.taken <= wedding.outfits[slot.outfit].until
}

// The photos don't overlap, and the outfit is the same, or a later one with time to change into it.
pub spec fn can_follow(wedding: Wedding, before: Slot, after: Slot) -> Bool {
  if after.outfit == before.outfit { return before.taken <= after.called }
  before.outfit < after.outfit < wedding.outfits.size
    and before.taken + wedding.outfits[after.outfit].change <= after.called
}
