import ./reader
import ./samples
import ./search
import ./wedding { PhotoId }

fn text_of(wedding: Wedding, order: [PhotoId]) -> List<u8> {
  var text = List<u8>()
  write(wedding, sheet.build(wedding, order), piece => text.extend(piece))
  text
}

test "a long call is broken between names, by their width on the page" {
  var file = "start 13:00\nphoto All; with everyone\n"
  for n in 0..6 { file.add("guest Olóyè Adébáyọ̀ Ọláòṣebìkan {n}\n") }
  expect text_of(reader.read(file), [0]).contains("""
    CALL SHEET

    1. All
      13:00  Step in: Olóyè Adébáyọ̀ Ọláòṣebìkan 0, Olóyè Adébáyọ̀ Ọláòṣebìkan 1,
               Olóyè Adébáyọ̀ Ọláòṣebìkan 2, Olóyè Adébáyọ̀ Ọláòṣebìkan 3, Olóyè Adébáyọ̀ Ọláòṣebìkan 4,
               Olóyè Adébáyọ̀ Ọláòṣebìkan 5
      13:01  Take the photo, with 6 people
    """)
}

test "a long list of absent guests is in the guest list's order, and is broken as a call is" {
  var file = "start 13:00\nphoto All; with everyone\nguest Ada\n"
  for n in 0..4 {
    file.add("guest Olóyè Adébáyọ̀ Ọláòṣebìkan {n}\nabsent Olóyè Adébáyọ̀ Ọláòṣebìkan {3 - n}\n")
  }

  expect text_of(reader.read(file), [0]).contains("""
    1. All
             Absent: Olóyè Adébáyọ̀ Ọláòṣebìkan 0, Olóyè Adébáyọ̀ Ọláòṣebìkan 1,
               Olóyè Adébáyọ̀ Ọláòṣebìkan 2, Olóyè Adébáyọ̀ Ọláòṣebìkan 3
      13:00  Step in: Ada
    """)
}

test "a notice adds its section, and changes nothing else" (seed: u32, notice: u16) {
  var wedding = samples.random_wedding(seed, 8, 6)
  plain = text_of(wedding, search.best_order(wedding, 0))
  wedding.settings.notice = notice
  text = text_of(wedding, search.best_order(wedding, 0))
  (before, section) = text.cut_bytes("\nSTAND-BY CALLS\n\n")
  after = if section is some(rest) { rest.cut_bytes("\n\n").1 } else { none }
  expect (section is not none) == plain.contains("CALL SHEET")
  expect plain == if after is some(rest) { concat([before, "\n", rest]) } else { text }
}
