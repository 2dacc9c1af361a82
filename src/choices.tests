test "a prepared move is the one that would be drawn" (seed: u32) {
  count = each(2, 3, 13, 200, 5000, most_prepared_photos, most_prepared_photos + 1, 70_000)
  var chooser = Chooser(seed, 0), plain = Draws(seed, 0)
  for round in 0..400 {
    chooser.begin_try()
    _ = plain.top_up()
    photos = count + round / 150
    expect chooser.move(photos) == draw_move(edit plain, photos)
    expect chooser.draws.at == plain.at

    // Some tries use another draw.
    chooser.draws.skip(u8(round % 2))
    plain.skip(u8(round % 2))
  }
}
