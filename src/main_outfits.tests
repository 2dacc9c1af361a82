// When the couple change, and the hours of each outfit.
import server/scenarios
import ./main { expect_sheet }

test "an outfit waits for the `from` of the one above it, and then for its change" with scenarios {
  file = """
    start 13:00
    outfit Aso-oke
    outfit White lace; change 15m; from 16:00
    outfit Evening; change 20m
    guest Ada
    guest Mama; elder
    photo With Mama; with Ada, Mama; outfit Evening
    """
  printed = """
    Photos scheduled: 1 of 1, from 16:20 to 16:22
    Steps in or out: 4
    Average wait for elders: 201 min
    Average wait for other guests: 201 min

    CALL SHEET

    == Outfit: Evening ==

    1. With Mama
      16:20  Step in: Ada, Mama
      16:21  Take the photo, with 2 people
             Step out, free to go: Ada, Mama

    RELEASE TIMES

      16:22  Ada, after photo 1
      16:22  Mama (elder), after photo 1

    """
  expect_sheet(file, printed)
}

test "an outfit whose turn comes after its `until` only loses its photos" with scenarios {
  file = """
    start 13:00
    outfit Aso-oke
    outfit White lace; change 15m; from 16:00
    outfit Evening; change 20m; until 15:00
    guest Ada
    guest Obi
    photo Dance; with Ada; outfit Evening
    photo Lace; with Ada, Obi; outfit White lace
    """
  printed = """
    Photos scheduled: 1 of 2, from 16:00 to 16:02
    Steps in or out: 4
    Average wait for other guests: 181 min

    UNSCHEDULED

    - Dance
      It can't be called before 13:00 (the start), and has to be taken by 24:00 (the end).
      The couple aren't in Evening for long enough in that time to take it from an empty stage.
      Evening isn't ready before 16:20.
      Evening is only worn until 15:00.

    CALL SHEET

    == Outfit: White lace ==

    1. Lace
      16:00  Step in: Ada, Obi
      16:01  Take the photo, with 2 people
             Step out, free to go: Ada, Obi

    RELEASE TIMES

      16:02  Ada, after photo 1
      16:02  Obi, after photo 1

    """
  expect_sheet(file, printed)
}

test "the first outfit's `from` and a middle one's `until` are kept" with scenarios {
  file = """
    start 13:00
    outfit Aso-oke; from 13:30
    outfit White lace; change 10m; until 14:00
    outfit Evening; change 10m
    guest Ada
    guest Obi; arrives 14:00
    photo Bride; with Ada; outfit Aso-oke
    photo Lace; with Ada, Obi; outfit White lace
    """
  printed = """
    Photos scheduled: 1 of 2, from 13:30 to 13:32
    Steps in or out: 2
    Average wait for other guests: 31 min

    UNSCHEDULED

    - Lace
      It can't be called before 14:00 (Obi arrives), and has to be taken by 24:00 (the end).
      The couple aren't in White lace for long enough in that time to take it from an empty stage.
      White lace is only worn until 14:00.

    CALL SHEET

    == Outfit: Aso-oke ==

    1. Bride
      13:30  Step in: Ada
      13:31  Take the photo, with 1 person
             Step out, free to go: Ada

    RELEASE TIMES

      13:32  Ada, after photo 1
      --:--  Obi, in no scheduled photo

    """
  expect_sheet(file, printed)
}

test "the couple don't change early, even if that loses a photo" with scenarios {
  file = """
    start 13:00
    outfit Aso-oke
    outfit Lace; change 20m
    guest Ada
    guest Bisi; arrives 14:00; leaves 14:05
    guest Obi; arrives 14:05; leaves 14:15
    photo With Obi; with Ada, Obi; outfit Lace
    photo With Bisi; with Ada, Bisi
    """
  printed = """
    Photos scheduled: 1 of 2, from 14:05 to 14:07
    Steps in or out: 4
    Average wait for other guests: 34 min

    UNSCHEDULED

    - With Bisi
      It can't be called before 14:00 (Bisi arrives), and has to be taken by 14:05 (Bisi leaves).
      No room was found for it among the other photos.

    CALL SHEET

    == Outfit: Lace ==

    1. With Obi
      14:05  Step in: Ada, Obi
      14:06  Take the photo, with 2 people
             Step out, free to go: Ada, Obi

    RELEASE TIMES

      14:07  Ada, after photo 1
      --:--  Bisi, in no scheduled photo
      14:07  Obi, after photo 1

    """
  expect_sheet(file, printed)
}
