import ./model
import ./reader
import ./samples
import ./sheet

fn titles_in_order(file: Str) -> Text {
  wedding = reader.read("start 13:00\n{file}")
  best_order(wedding).map(photo => wedding.photos[photo].title[..]).join(" ")
}

test "photos are put in the order of their outfits" {
  expect titles_in_order("""
    guest Ada
    outfit First
    outfit Second; change 5m
    outfit Third; change 5m
    photo C; with Ada; outfit Third
    photo A; with Ada; outfit First
    photo B; with Ada; outfit Second
    """)
    == "A B C"
}

test "a guest who leaves early goes first, and one who arrives late goes last" {
  expect titles_in_order("""
    guest Late; elder; arrives 13:30
    guest Ada; elder
    guest Early; leaves 13:02
    photo Late; with Late
    photo Ada; with Ada
    photo Early; with Early
    """)
    == "Early Ada Late"
}

test "the order is one that the sheet can follow, and no worse than the one requested" (seed: u32) {
  wedding = samples.random_wedding(seed, 10, 8)
  order = best_order(wedding)
  expect sheet.build(wedding, order).shots.map(shot => shot.photo) == order
  expect model.score(wedding, order) <= model.score(wedding, [0, 1, 2, 3, 4, 5, 6, 7])
}

test "a photo is only left out if there's no room for it anywhere in the order" (seed: u32) {
  wedding = samples.random_wedding(seed, 10, 8)
  order = best_order(wedding)
  for photo in sheet.build(wedding, order).unscheduled {
    for at in 0..=order.size {
      var longer = copy order
      longer.insert(at, photo)
      expect sheet.build(wedding, longer).shots.size <= order.size
    }
  }
}
