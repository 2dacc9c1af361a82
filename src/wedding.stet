// What the committee supplies, once every name in it has been looked up. In a replan, the start,
// the outfits and the photos' people are only what's left of the day.
import ./times { Seconds, Time }

// These are positions in a Wedding's lists.
pub type GuestId = Size
pub type OutfitId = Size
pub type PhotoId = Size

pub type ElderWeight = Int where 1 <= it <= 1000

pub data Settings {
  start: Time,
  end: Time = times.midnight,
  pose: Seconds = 60,              // to arrange a group and take its photo
  step: Seconds = 3,               // for each person who steps in or out
  elder_weight: ElderWeight = 10,  // how many other guests' waiting an elder's counts as
  notice: Seconds? = none,         // how long before stepping in a guest is told to stand by
}

pub data Guest {
  name: Text,
  is_elder: Bool = false,
  is_absent: Bool = false,
  arrives: Time = 0,
  leaves: Time = times.last_time,
}

// `change` is how long the couple are away to put the outfit on.
pub data Outfit { name: Text, change: Seconds = 0, from: Time = 0, until: Time = times.last_time }

// Whether a photo is still to take, or else why it has nobody to call.
pub type Status =
  | to_take
  | taken(List<GuestId>)  // with the people that it asked for
  | nobody_included       // it only names circles that have no guests
  | all_excluded          // it included some guests, but excluded them all
  | needs_absent(Text)    // with the name of the guest or circle that it lost
  | outfit_is_past(Text)  // with the outfit's name

// A photo with no outfit can be taken in any of them. Its people are those to call for it, in the
// guest list's order, so it has none unless it's still to take.
pub data Photo {
  title: Text,
  people: List<GuestId>,
  absent: List<GuestId> = [],  // those that it asked for who didn't come, in the same order
  outfit: OutfitId? = none,
  status: Status = :to_take,
}

// The outfits are in the order that they're worn, and the couple start in the first. If the
// committee lists none, there's one with no name.
pub data Wedding {
  settings: Settings,
  guests: List<Guest>,
  outfits: List<Outfit>,
  photos: List<Photo>,
  warnings: List<Text> = [],  // what looks wrong in the file but isn't a mistake, in line order
  is_replan: Bool = false,    // the start is the time on a `now` line
}
