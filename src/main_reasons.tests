// Photos that are left out, and the reasons that are given. reasons.tests has each wording.
import server/scenarios
import ./main { expect_sheet }

test "two short photos beat a long one that's listed first" with scenarios {
  file = """
    start 14:00
    end 14:05
    step 1m
    guest Bisi
    guest Tobi
    guest Femi
    guest Ada
    guest Mama; elder
    photo Friends; with Bisi, Tobi, Femi
    photo Bride; with Ada
    photo Mama; with Mama
    """
  printed = """
    Photos scheduled: 2 of 3, from 14:00 to 14:05
    Steps in or out: 4
    Average wait for elders: 2 min
    Average wait for other guests: 5 min

    UNSCHEDULED

    - Friends
      It can't be called before 14:00 (the start), and has to be taken by 14:05 (the end).
      No room was found for it among the other photos.

    CALL SHEET

    1. Mama
      14:00  Step in: Mama
      14:02  Take the photo, with 1 person
             Step out, free to go: Mama

    2. Bride
      14:03  Step in: Ada
      14:05  Take the photo, with 1 person
             Step out, free to go: Ada

    RELEASE TIMES

      --:--  Bisi, in no scheduled photo
      --:--  Tobi, in no scheduled photo
      --:--  Femi, in no scheduled photo
      14:05  Ada, after photo 2
      14:02  Mama (elder), after photo 1

    """
  expect_sheet(file, printed)
}

test "a photo with too little time, and two with nobody in them, each get their reason"
    with scenarios {
  file = """
    start 14:00
    circle Old Boys
    guest Ada
    guest Senator; arrives 14:30; leaves 14:31
    photo Chairman; with Ada, Senator
    photo Nobody; with Ada; without everyone
    photo Old Boys; with Old Boys
    photo Bride; with Ada
    """
  printed = """
    Photos scheduled: 1 of 4, from 14:00 to 14:02
    Steps in or out: 2
    Average wait for other guests: 1 min

    UNSCHEDULED

    - Chairman
      It can't be called before 14:30 (Senator arrives), and has to be taken by 14:31 (Senator leaves).
      That's less than the 66 seconds it takes from an empty stage.

    - Nobody
      Nobody is in it, once the exclusions are applied.

    - Old Boys
      Nobody is in it, since its circles have no guests.

    CALL SHEET

    1. Bride
      14:00  Step in: Ada
      14:01  Take the photo, with 1 person
             Step out, free to go: Ada

    RELEASE TIMES

      14:02  Ada, after photo 1
      --:--  Senator, in no scheduled photo

    """
  expect_sheet(file, printed, warnings: [`line 2: warning: the circle "Old Boys" has no guests`])
}

test "a reason names the `until` that the day has run past" with scenarios {
  file = """
    start 14:00
    outfit Aso-oke; until 14:30
    outfit Lace; change 10m
    guest Ada
    guest Mama; elder
    photo With Mama; with Ada, Mama; outfit Aso-oke
    photo Bride; with Ada; outfit Lace
    now 14:35; wearing Aso-oke
    """
  printed = """
    Now 14:35. Photos already taken: 0
    Photos scheduled: 1 of 2, from 14:45 to 14:47
    Steps in or out: 2
    Average wait for other guests: 11 min

    UNSCHEDULED

    - With Mama
      It can't be called before 14:35 (now), and has to be taken by 24:00 (the end).
      The couple aren't in Aso-oke for long enough in that time to take it from an empty stage.
      Aso-oke is only worn until 14:30.

    CALL SHEET

    == Outfit: Lace ==

    1. Bride
      14:45  Step in: Ada
      14:46  Take the photo, with 1 person
             Step out, free to go: Ada

    RELEASE TIMES

      14:47  Ada, after photo 1
      --:--  Mama (elder), in no scheduled photo

    """
  expect_sheet(file, printed)
}

test "a reason gives the hours of each outfit that's in the way" with scenarios {
  file = """
    start 14:00
    outfit Aso-oke; until 14:30
    outfit Lace; change 50m; until 14:51
    outfit Gown; change 10m; from 16:00; until 17:00
    guest Ada
    guest Obi; arrives 14:45; leaves 15:30
    guest Bisi; arrives 17:15
    photo With Obi; with Ada, Obi
    photo With Bisi; with Bisi
    photo Bride; with Ada; outfit Aso-oke
    """
  printed = """
    Photos scheduled: 1 of 3, from 14:00 to 14:02
    Steps in or out: 2
    Average wait for other guests: 1 min

    UNSCHEDULED

    - With Obi
      It can't be called before 14:45 (Obi arrives), and has to be taken by 15:30 (Obi leaves).
      The couple aren't in any outfit for long enough in that time to take it from an empty stage.
      Aso-oke is only worn until 14:30.
      Lace isn't ready before 14:50.
      Lace is only worn until 14:51.
      Gown isn't ready before 16:00.

    - With Bisi
      It can't be called before 17:15 (Bisi arrives), and has to be taken by 24:00 (the end).
      The couple aren't in any outfit for long enough in that time to take it from an empty stage.
      Aso-oke is only worn until 14:30.
      Lace is only worn until 14:51.
      Gown is only worn until 17:00.

    CALL SHEET

    == Outfit: Aso-oke ==

    1. Bride
      14:00  Step in: Ada
      14:01  Take the photo, with 1 person
             Step out, free to go: Ada

    RELEASE TIMES

      14:02  Ada, after photo 1
      --:--  Obi, in no scheduled photo
      --:--  Bisi, in no scheduled photo

    """
  expect_sheet(file, printed)
}

test "times go on past midnight, and an outfit's is shown as 48:00 at most" with scenarios {
  file = """
    start 23:50
    end 25:00
    outfit Lace; until 24:10
    outfit Gown; change 2880m
    guest Ada
    guest Chief; elder; arrives 24:05
    guest Obi; arrives 24:30
    photo With the Chief; with Ada, Chief
    photo With Obi; with Ada, Obi
    """
  printed = """
    Photos scheduled: 1 of 2, from 24:05 to 24:07
    Steps in or out: 4
    Average wait for elders: 1 min
    Average wait for other guests: 16 min

    UNSCHEDULED

    - With Obi
      It can't be called before 24:30 (Obi arrives), and has to be taken by 25:00 (the end).
      The couple aren't in any outfit for long enough in that time to take it from an empty stage.
      Lace is only worn until 24:10.
      Gown isn't ready before 48:00.

    CALL SHEET

    == Outfit: Lace ==

    1. With the Chief
      24:05  Step in: Ada, Chief
      24:06  Take the photo, with 2 people
             Step out, free to go: Ada, Chief

    RELEASE TIMES

      24:07  Ada, after photo 1
      24:07  Chief (elder), after photo 1
      --:--  Obi, in no scheduled photo

    """
  expect_sheet(file, printed)
}
