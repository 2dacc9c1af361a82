// Replanning on the day, with `now`, `taken` and `absent`.
import server/scenarios
import ./main { expect_sheet }

test "a replan's calls, waits and reasons count from `now`" with scenarios {
  file = """
    start 13:00
    outfit Aso-oke
    outfit White lace; change 20m; from 16:00
    guest Ada
    guest Mama; leaves 14:30
    photo Traditional; with Ada; outfit Aso-oke
    photo With Mama; with Ada, Mama
    photo Bride; with Ada
    now 15:00; wearing White lace
    """
  printed = """
    Now 15:00. Photos already taken: 0
    Photos scheduled: 1 of 3, from 15:00 to 15:02
    Steps in or out: 2
    Average wait for other guests: 1 min

    UNSCHEDULED

    - Traditional
      The couple have moved on from Aso-oke.

    - With Mama
      It can't be called before 15:00 (now), and has to be taken by 14:30 (Mama leaves).
      There's no such time.

    CALL SHEET

    == Outfit: White lace ==

    1. Bride
      15:00  Step in: Ada
      15:01  Take the photo, with 1 person
             Step out, free to go: Ada

    RELEASE TIMES

      15:02  Ada, after photo 1
      --:--  Mama, in no scheduled photo

    """
  expect_sheet(file, printed)
}

test "taken photos are listed last, and the numbers go on from them" with scenarios {
  file = """
    start 14:00
    circle Couple
    guest Ada; in Couple
    guest Tunde; in Couple
    guest Mama; elder; leaves 14:30
    guest Chief; elder
    guest Bisi; arrives 14:10
    guest Femi
    guest Halima
    photo With Mama; with Couple, Mama
    photo With Bisi; with Couple, Bisi
    photo With the Chief; with Couple, Chief
    photo Femi, the best man; with Tunde, Femi
    photo The couple; with Couple
    now 14:40
    taken The couple
    taken femi,  the BEST man
    taken The couple
    """
  printed = """
    Now 14:40. Photos already taken: 2
    Photos scheduled: 2 of 3, from 14:40 to 14:43
    Steps in or out: 8
    Average wait for elders: 1 min
    Average wait for other guests: 2 min

    UNSCHEDULED

    - With Mama
      It can't be called before 14:40 (now), and has to be taken by 14:30 (Mama leaves).
      There's no such time.

    CALL SHEET

    3. With the Chief
      14:40  Step in: Ada, Tunde, Chief
      14:41  Take the photo, with 3 people
             Step out, free to go: Chief

    4. With Bisi
      14:41  Step in: Bisi
      14:42  Take the photo, with 3 people
             Step out, free to go: Ada, Tunde, Bisi

    RELEASE TIMES

      14:43  Ada, after photo 4
      14:43  Tunde, after photo 4
      --:--  Mama (elder), in no scheduled photo
      14:42  Chief (elder), after photo 3
      14:43  Bisi, after photo 4
      --:--  Femi, no more photos
      --:--  Halima, in no scheduled photo

    ALREADY TAKEN

    - Femi, the best man
    - The couple

    """
  expect_sheet(file, printed)
}

test "the outfit being worn needs no change, and doesn't wait for its `from`" with scenarios {
  file = """
    now 15:00; wearing White lace
    taken Traditional
    start 13:00
    outfit Aso-oke; from 13:00
    outfit White lace; change 20m; from 16:00
    outfit Evening; change 10m
    guest Ada
    guest Obi
    guest Papa; elder
    photo Traditional; with Ada; outfit Aso-oke
    photo Papa in Aso-oke; with Ada, Papa; outfit Aso-oke
    photo Evening; with Ada; outfit Evening
    photo Lace; with Ada, Obi; outfit White lace
    photo With Papa; with Ada, Papa
    """
  printed = """
    Now 15:00. Photos already taken: 1
    Photos scheduled: 3 of 4, from 15:00 to 15:14
    Steps in or out: 8
    Average wait for elders: 1 min
    Average wait for other guests: 8 min

    UNSCHEDULED

    - Papa in Aso-oke
      The couple have moved on from Aso-oke.

    CALL SHEET

    == Outfit: White lace ==

    2. With Papa
      15:00  Step in: Ada, Papa
      15:01  Take the photo, with 2 people
             Step out, free to go: Papa

    3. Lace
      15:01  Step in: Obi
      15:02  Take the photo, with 2 people
             Step out, stay close: Ada
             Step out, free to go: Obi

    == Outfit: Evening ==

    4. Evening
      15:12  Step in: Ada
      15:13  Take the photo, with 1 person
             Step out, free to go: Ada

    RELEASE TIMES

      15:14  Ada, after photo 4
      15:03  Obi, after photo 3
      15:02  Papa (elder), after photo 2

    ALREADY TAKEN

    - Traditional

    """
  expect_sheet(file, printed)
}

test "`now` may be after the end" with scenarios {
  file = """
    start 14:00
    end 15:00
    guest Ada
    guest Obi
    photo Bride; with Ada
    photo Both; with Ada, Obi
    now 15:10
    taken Bride
    """
  printed = """
    Now 15:10. Photos already taken: 1
    Photos scheduled: 0 of 1

    UNSCHEDULED

    - Both
      It can't be called before 15:10 (now), and has to be taken by 15:00 (the end).
      There's no such time.

    RELEASE TIMES

      --:--  Ada, no more photos
      --:--  Obi, in no scheduled photo

    ALREADY TAKEN

    - Bride

    """
  expect_sheet(file, printed)
}

test "photos go ahead without absent guests, unless they'd lose their point" with scenarios {
  file = """
    start 14:00
    circle Kin
    circle Old Boys
    guest Ada; in Kin
    guest Mama; elder; in Kin; leaves 14:30
    guest Uncle; in Kin; arrives 15:00
    guest Femi; in Old Boys
    guest Senator; elder
    guest Obi
    photo Family; with Kin
    photo Chairman; with Ada, senator, Old Boys
    photo Old Boys; with Ada, old boys
    photo Cousins; with Ada, Obi, Uncle; without Uncle
    absent Senator, Uncle
    absent Femi
    """
  printed = """
    Photos scheduled: 2 of 4, from 14:00 to 14:03
    Steps in or out: 6
    Average wait for elders: 1 min
    Average wait for other guests: 2 min

    UNSCHEDULED

    - Chairman
      It needs Senator (absent).

    - Old Boys
      It needs Old Boys (absent).

    CALL SHEET

    1. Family
             Absent: Uncle
      14:00  Step in: Ada, Mama
      14:01  Take the photo, with 2 people
             Step out, free to go: Mama

    2. Cousins
      14:01  Step in: Obi
      14:02  Take the photo, with 2 people
             Step out, free to go: Ada, Obi

    RELEASE TIMES

      14:03  Ada, after photo 2
      14:02  Mama (elder), after photo 1
      --:--  Uncle, absent
      --:--  Femi, absent
      --:--  Senator (elder), absent
      14:03  Obi, after photo 2

    """
  expect_sheet(file, printed, warnings: [`line 13: warning: "Uncle" puts nobody in this photo`])
}

test "absence comes before an outfit that's past, and doesn't undo a taken photo" with scenarios {
  file = """
    start 14:00
    end 16:00
    outfit Aso-oke
    outfit White lace; change 20m; until 15:10
    outfit Evening; change 15m; from 15:30
    circle Kin
    guest Ada; in Kin
    guest Mama; elder; in Kin
    guest Chief; elder; in Kin
    guest Obi; arrives 15:10
    photo With the Chief; with Ada, Chief; outfit Aso-oke
    photo Chief alone; with Chief; outfit Aso-oke
    photo Lace; with Ada, Obi; outfit White lace
    photo Family; with Kin
    photo With Obi; with Ada, Obi
    absent Chief
    taken With the Chief
    now 15:05; wearing White lace
    """
  printed = """
    Now 15:05. Photos already taken: 1
    Photos scheduled: 2 of 4, from 15:05 to 15:32
    Steps in or out: 8
    Average wait for elders: 1 min
    Average wait for other guests: 24 min

    UNSCHEDULED

    - Chief alone
      It needs Chief (absent).

    - Lace
      It can't be called before 15:10 (Obi arrives), and has to be taken by 16:00 (the end).
      The couple aren't in White lace for long enough in that time to take it from an empty stage.
      White lace is only worn until 15:10.

    CALL SHEET

    == Outfit: White lace ==

    2. Family
             Absent: Chief
      15:05  Step in: Ada, Mama
      15:06  Take the photo, with 2 people
             Step out, stay close: Ada
             Step out, free to go: Mama

    == Outfit: Evening ==

    3. With Obi
      15:30  Step in: Ada, Obi
      15:31  Take the photo, with 2 people
             Step out, free to go: Ada, Obi

    RELEASE TIMES

      15:32  Ada, after photo 3
      15:07  Mama (elder), after photo 2
      --:--  Chief (elder), absent
      15:32  Obi, after photo 3

    ALREADY TAKEN

    - With the Chief

    """
  expect_sheet(file, printed)
}
