// Files that the command refuses. reader.tests has each message.
import server/scenarios
import ./main { expect_mistake, expect_mistakes }

test "mistakes are all reported, and no sheet is printed" with scenarios {
  expect_mistakes("start 13:00\nguest Ada; in Kin\nphoto P; with Adda", [
    `line 2: there's no circle called "Kin"`,
    `line 3: there's no guest or circle called "Adda"`,
  ])
}

test "mistakes that are found in different passes are listed in line order" with scenarios {
  file = """
    taken Brid
    start 14:00
    now 14:10
    guest Ada
    photo Bride; with Adda
    guest ada
    """
  expect_mistakes(file, [
    `line 1: there's no photo called "Brid"`,
    `line 5: there's no guest or circle called "Adda"`,
    `line 6: "ada" is given twice`,
  ])
}

test "a time that's part of a guest's name is a mistake" with scenarios {
  file = """
    start 15:00
    circle Kin
    guest Ada; in Kin
    guest Mama leaves 14:30; in Kin
    photo Family; with Kin
    """
  expect_mistake(
    file,
    "line 4: the guest's name has a time in it. "
      + "Take it out, or put a ; before its clause, as in: ; leaves 14:30",
  )
}

test "a time in the small hours before the start is a mistake" with scenarios {
  file = """
    guest Ada
    guest Chief; elder; arrives 00:30
    photo With the Chief; with Ada, Chief
    start 22:00
    """
  expect_mistake(
    file,
    "line 2: arrives 00:30 is before the start. "
      + "For the next morning, write 24:30, or for the same day, 06:00 or later",
  )
}

test "a mistyped title after `taken` is a mistake" with scenarios {
  expect_mistake(
    "start 14:00\nguest Ada\nphoto Bride; with Ada\nnow 14:20\ntaken Brid\n",
    `line 5: there's no photo called "Brid"`,
  )
}

test "a photo can't have been taken in an outfit that's still to come" with scenarios {
  file = """
    start 14:00
    outfit Aso-oke
    outfit White lace; change 20m
    guest Ada
    photo Lace; with Ada; outfit White lace
    taken Lace
    now 15:00; wearing Aso-oke
    """
  expect_mistake(
    file,
    "line 6: the photo needs White lace, which comes after Aso-oke. Is wearing out of date?",
  )
}

test "a circle after `absent` is a mistake" with scenarios {
  file = """
    start 14:00
    circle Old Boys
    guest Tunde; in Old Boys
    guest Femi; in Old Boys
    photo Old Boys; with Old Boys
    absent Femi, Old Boys
    """
  expect_mistake(file, `line 6: absent needs guests, but "Old Boys" is a circle`)
}

test "a second `notice` is a mistake" with scenarios {
  file = """
    start 14:00
    notice 10m
    guest Ada
    photo The bride; with Ada
    notice 5m
    """
  expect_mistake(file, `line 5: "notice" is given twice`)
}
