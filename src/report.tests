import ./reader

test "a long call is broken between names, by their width on the page" {
  var file = "start 13:00\nphoto All; with everyone\n"
  for n in 0..6 { file.add("guest Olóyè Adébáyọ̀ Ọláòṣebìkan {n}\n") }
  wedding = reader.read(file)
  var text = List<u8>()
  write(wedding, sheet.build(wedding, [0]), piece => text.extend(piece))
  expect text.contains("""
    CALL SHEET

    1. All
      13:00  Step in: Olóyè Adébáyọ̀ Ọláòṣebìkan 0, Olóyè Adébáyọ̀ Ọláòṣebìkan 1,
               Olóyè Adébáyọ̀ Ọláòṣebìkan 2, Olóyè Adébáyọ̀ Ọláòṣebìkan 3, Olóyè Adébáyọ̀ Ọláòṣebìkan 4,
               Olóyè Adébáyọ̀ Ọláòṣebìkan 5
      13:01  Take the photo, with 6 people
    """)
}

test "a long list of absent guests is in the guest list's order, and is broken as a call is" {
  var file = "start 13:00\nphoto All; with everyone\nguest Ada\n"
  for n in 0..4 {
    file.add("guest Olóyè Adébáyọ̀ Ọláòṣebìkan {n}\nabsent Olóyè Adébáyọ̀ Ọláòṣebìkan {3 - n}\n")
  }

  wedding = reader.read(file)
  var text = List<u8>()
  write(wedding, sheet.build(wedding, [0]), piece => text.extend(piece))
  expect text.contains("""
    1. All
             Absent: Olóyè Adébáyọ̀ Ọláòṣebìkan 0, Olóyè Adébáyọ̀ Ọláòṣebìkan 1,
               Olóyè Adébáyọ̀ Ọláòṣebìkan 2, Olóyè Adébáyọ̀ Ọláòṣebìkan 3
      13:00  Step in: Ada
    """)
}
