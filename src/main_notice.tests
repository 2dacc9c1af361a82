// The stand-by calls that `notice` adds.
import server/scenarios
import ./main { expect_sheet }

test "a guest gets a stand-by call for each time that they step in" with scenarios {
  file = """
    start 14:00
    notice 10m
    outfit Aso-oke
    outfit White lace; change 20m
    guest Ada
    guest Tunde
    guest Mama; elder
    guest Bisi
    photo With Mama; with Ada, Tunde, Mama; outfit Aso-oke
    photo With Bisi; with Ada, Tunde, Bisi; outfit White lace
    """
  printed = """
    Photos scheduled: 2 of 2, from 14:00 to 14:23
    Steps in or out: 12
    Average wait for elders: 1 min
    Average wait for other guests: 22 min

    CALL SHEET

    == Outfit: Aso-oke ==

    1. With Mama
      14:00  Step in: Ada, Tunde, Mama
      14:01  Take the photo, with 3 people
             Step out, stay close: Ada, Tunde
             Step out, free to go: Mama

    == Outfit: White lace ==

    2. With Bisi
      14:21  Step in: Ada, Tunde, Bisi
      14:22  Take the photo, with 3 people
             Step out, free to go: Ada, Tunde, Bisi

    STAND-BY CALLS

      14:00  For photo 1: Ada, Tunde, Mama
      14:11  For photo 2: Ada, Tunde, Bisi

    RELEASE TIMES

      14:23  Ada, after photo 2
      14:23  Tunde, after photo 2
      14:02  Mama (elder), after photo 1
      14:23  Bisi, after photo 2

    """
  expect_sheet(file, printed)
}

test "a guest who is still close by gets no stand-by call" with scenarios {
  file = """
    start 14:00
    step 0s
    notice 10m
    outfit Aso-oke
    outfit White lace; change 10m
    outfit Reception; change 601s
    guest Ada
    guest Mama; elder
    guest Bisi
    guest Femi
    photo With Mama; with Ada, Mama; outfit Aso-oke
    photo With Bisi; with Ada, Bisi; outfit White lace
    photo With Femi; with Ada, Femi; outfit Reception
    """
  printed = """
    Photos scheduled: 3 of 3, from 14:00 to 14:24
    Steps in or out: 12
    Average wait for elders: 1 min
    Average wait for other guests: 19 min

    CALL SHEET

    == Outfit: Aso-oke ==

    1. With Mama
      14:00  Step in: Ada, Mama
      14:01  Take the photo, with 2 people
             Step out, stay close: Ada
             Step out, free to go: Mama

    == Outfit: White lace ==

    2. With Bisi
      14:11  Step in: Ada, Bisi
      14:12  Take the photo, with 2 people
             Step out, stay close: Ada
             Step out, free to go: Bisi

    == Outfit: Reception ==

    3. With Femi
      14:22  Step in: Ada, Femi
      14:23  Take the photo, with 2 people
             Step out, free to go: Ada, Femi

    STAND-BY CALLS

      14:00  For photo 1: Ada, Mama
      14:01  For photo 2: Bisi
      14:12  For photo 3: Ada, Femi

    RELEASE TIMES

      14:24  Ada, after photo 3
      14:01  Mama (elder), after photo 1
      14:12  Bisi, after photo 2
      14:24  Femi, after photo 3

    """
  expect_sheet(file, printed)
}

test "stand-by calls are worked out in seconds" with scenarios {
  file = """
    start 14:00
    pose 50s
    step 10s
    guest Ada
    guest Mama; elder
    guest Bisi
    guest Tobi
    guest Femi
    guest Chidi
    guest Emeka
    guest Halima
    photo Cousins; with Ada, Femi, Chidi, Emeka
    photo Sisters; with Ada, Bisi, Tobi
    photo With Mama; with Ada, Mama
    notice 100s
    """
  printed = """
    Photos scheduled: 3 of 3, from 14:00 to 14:05
    Steps in or out: 14
    Average wait for elders: 1 min
    Average wait for other guests: 4 min

    CALL SHEET

    1. With Mama
      14:00  Step in: Ada, Mama
      14:01  Take the photo, with 2 people
             Step out, free to go: Mama

    2. Cousins
      14:01  Step in: Femi, Chidi, Emeka
      14:02  Take the photo, with 4 people
             Step out, free to go: Femi, Chidi, Emeka

    3. Sisters
      14:03  Step in: Bisi, Tobi
      14:04  Take the photo, with 3 people
             Step out, free to go: Ada, Bisi, Tobi

    STAND-BY CALLS

      14:00  For photo 1: Ada, Mama
      14:00  For photo 2: Femi, Chidi, Emeka
      14:01  For photo 3: Bisi, Tobi

    RELEASE TIMES

      14:05  Ada, after photo 3
      14:02  Mama (elder), after photo 1
      14:05  Bisi, after photo 3
      14:05  Tobi, after photo 3
      14:03  Femi, after photo 2
      14:03  Chidi, after photo 2
      14:03  Emeka, after photo 2
      --:--  Halima, in no scheduled photo

    """
  expect_sheet(file, printed)
}

test "a replan's stand-by calls begin at `now`, and use its numbers" with scenarios {
  file = """
    start 14:00
    notice 5m
    outfit Aso-oke
    outfit White lace; change 4m; from 15:30
    circle Train
    guest Ada
    guest Mama; elder
    guest Femi
    guest Bisi; in Train
    guest Halima; in Train
    photo With Mama; with Ada, Mama; outfit Aso-oke
    photo With Femi; with Ada, Femi; outfit Aso-oke
    photo Bridal train; with Ada, Train; outfit White lace
    now 15:00; wearing Aso-oke
    taken With Mama
    absent Halima
    """
  printed = """
    Now 15:00. Photos already taken: 1
    Photos scheduled: 2 of 2, from 15:00 to 15:32
    Steps in or out: 8
    Average wait for other guests: 21 min

    CALL SHEET

    == Outfit: Aso-oke ==

    2. With Femi
      15:00  Step in: Ada, Femi
      15:01  Take the photo, with 2 people
             Step out, stay close: Ada
             Step out, free to go: Femi

    == Outfit: White lace ==

    3. Bridal train
             Absent: Halima
      15:30  Step in: Ada, Bisi
      15:31  Take the photo, with 2 people
             Step out, free to go: Ada, Bisi

    STAND-BY CALLS

      15:00  For photo 2: Ada, Femi
      15:25  For photo 3: Ada, Bisi

    RELEASE TIMES

      15:32  Ada, after photo 3
      --:--  Mama (elder), no more photos
      15:02  Femi, after photo 2
      15:32  Bisi, after photo 3
      --:--  Halima, absent

    ALREADY TAKEN

    - With Mama

    """
  expect_sheet(file, printed)
}

test "a long stand-by call is wrapped, and may come before the outfit's turn" with scenarios {
  file = """
    start 14:00
    notice 15m
    outfit Aso-oke; from 14:40
    guest Adaeze Okafor
    guest Babatunde Adeyemi
    guest Chief Chukwuemeka Okafor; elder
    guest Lolo Nkechinyere Okafor; elder
    guest Aunty Ngozi Eze
    guest Oluwadamilola Adeyemi
    guest Halima Abubakar
    guest Senator Ibrahim Bello; elder
    guest Tobi
    photo Everyone; with everyone
    """
  printed = """
    Photos scheduled: 1 of 1, from 14:40 to 14:42
    Steps in or out: 18
    Average wait for elders: 41 min
    Average wait for other guests: 41 min

    CALL SHEET

    == Outfit: Aso-oke ==

    1. Everyone
      14:40  Step in: Adaeze Okafor, Babatunde Adeyemi, Chief Chukwuemeka Okafor,
               Lolo Nkechinyere Okafor, Aunty Ngozi Eze, Oluwadamilola Adeyemi, Halima Abubakar,
               Senator Ibrahim Bello, Tobi
      14:41  Take the photo, with 9 people
             Step out, free to go: Adaeze Okafor, Babatunde Adeyemi, Chief Chukwuemeka Okafor,
               Lolo Nkechinyere Okafor, Aunty Ngozi Eze, Oluwadamilola Adeyemi, Halima Abubakar,
               Senator Ibrahim Bello, Tobi

    STAND-BY CALLS

      14:25  For photo 1: Adaeze Okafor, Babatunde Adeyemi, Chief Chukwuemeka Okafor,
               Lolo Nkechinyere Okafor, Aunty Ngozi Eze, Oluwadamilola Adeyemi, Halima Abubakar,
               Senator Ibrahim Bello, Tobi

    RELEASE TIMES

      14:42  Adaeze Okafor, after photo 1
      14:42  Babatunde Adeyemi, after photo 1
      14:42  Chief Chukwuemeka Okafor (elder), after photo 1
      14:42  Lolo Nkechinyere Okafor (elder), after photo 1
      14:42  Aunty Ngozi Eze, after photo 1
      14:42  Oluwadamilola Adeyemi, after photo 1
      14:42  Halima Abubakar, after photo 1
      14:42  Senator Ibrahim Bello (elder), after photo 1
      14:42  Tobi, after photo 1

    """
  expect_sheet(file, printed)
}

test "with a notice of 0s, guests stand by as they step in" with scenarios {
  file = """
    start 14:00
    notice 0s
    pose 2m
    guest Ada
    guest Mama; elder
    guest Bisi
    photo With Bisi; with Ada, Bisi
    photo With Mama; with Ada, Mama
    """
  printed = """
    Photos scheduled: 2 of 2, from 14:00 to 14:05
    Steps in or out: 6
    Average wait for elders: 2 min
    Average wait for other guests: 4 min

    CALL SHEET

    1. With Mama
      14:00  Step in: Ada, Mama
      14:02  Take the photo, with 2 people
             Step out, free to go: Mama

    2. With Bisi
      14:02  Step in: Bisi
      14:04  Take the photo, with 2 people
             Step out, free to go: Ada, Bisi

    STAND-BY CALLS

      14:00  For photo 1: Ada, Mama
      14:02  For photo 2: Bisi

    RELEASE TIMES

      14:05  Ada, after photo 2
      14:03  Mama (elder), after photo 1
      14:05  Bisi, after photo 2

    """
  expect_sheet(file, printed)
}

test "with no scheduled photo, there are no stand-by calls" with scenarios {
  file = """
    start 14:00
    notice 10m
    guest Ada
    guest Femi
    photo With Femi; with Ada, Femi
    absent Femi
    """
  printed = """
    Photos scheduled: 0 of 1

    UNSCHEDULED

    - With Femi
      It needs Femi (absent).

    RELEASE TIMES

      --:--  Ada, in no scheduled photo
      --:--  Femi, absent

    """
  expect_sheet(file, printed)
}
