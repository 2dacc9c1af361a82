// These tests run the real main on a simulated machine.
import server/scenarios { CommandResult, run_command, start_command, write_file }

const small = """
  start 13:00
  end 15:00
  step 10s
  circle Couple
  circle Okafors
  outfit Aso-oke
  outfit Lace; change 20m
  guest Ada; in Couple, Okafors
  guest Tunde; in Couple
  guest Mama; elder; in Okafors; leaves 13:30
  guest Obi; in Okafors
  guest Bisi; arrives 13:45
  guest Femi
  photo With Mama; with Couple, Mama
  photo Young Okafors; with Couple, Okafors; without elders; outfit Aso-oke
  photo Best friend; with Ada, Bisi; outfit Lace
  photo Mama and Bisi; with Mama, Bisi
  """

const small_sheet = """
  Photos scheduled: 3 of 4, from 13:00 to 13:47
  Steps in or out: 12
  Average wait for elders: 2 min
  Average wait for other guests: 13 min

  UNSCHEDULED

  - Mama and Bisi
    It can't be called before 13:45 (Bisi arrives), and has to be taken by 13:30 (Mama leaves).
    There's no such time.

  CALL SHEET

  == Outfit: Aso-oke ==

  1. With Mama
    13:00  Step in: Ada, Tunde, Mama
    13:01  Take the photo, with 3 people
           Step out, free to go: Mama

  2. Young Okafors
    13:01  Step in: Obi
    13:02  Take the photo, with 3 people
           Step out, stay close: Ada
           Step out, free to go: Tunde, Obi

  == Outfit: Lace ==

  3. Best friend
    13:45  Step in: Ada, Bisi
    13:46  Take the photo, with 2 people
           Step out, free to go: Ada, Bisi

  RELEASE TIMES

    13:47  Ada, after photo 3
    13:03  Tunde, after photo 2
    13:02  Mama (elder), after photo 1
    13:03  Obi, after photo 2
    13:47  Bisi, after photo 3
    --:--  Femi, in no scheduled photo

  """

// Runs a test's commands on a machine that has the small wedding in a file.
pub fn with_tool(scene: fn()) {
  scenarios.run(main, autostart: false, files: [("small", small)], scene)
}

pub fn on_stderr(messages: [Text]) -> Text {
  messages.map(message => "photo-order: {message}\n").join("")
}

pub fn expect_sheet(file: Str, printed: Str, warnings: List<Text> = []) {
  expected = CommandResult { stdout: printed, stderr: on_stderr(warnings) }
  with_tool(() => { expect run_command("", input: file) == expected })
}

pub fn expect_mistakes(file: Str, messages: List<Text>) {
  refusal = CommandResult { exit_code: 1, stderr: on_stderr(messages) }
  with_tool(() => { expect run_command("", input: file) == refusal })
}

pub fn expect_mistake(file: Str, message: Str) { expect_mistakes(file, [message]) }

test "prints the sheet, from a file or from standard input" with scenarios {
  with_tool(() => {
    expect run_command("small") == CommandResult { stdout: small_sheet }
    expect run_command("", input: small) == CommandResult { stdout: small_sheet }
  })
}

test "a wedding with no guests or photos" with scenarios {
  expect_sheet("start 13:00", "Photos scheduled: 0 of 0\n")
}

test "a missing file, a wrong option and a closed pipe" with scenarios {
  with_tool(() => {
    expect run_command("missing.txt") == CommandResult {
      exit_code: 2,
      stderr: "photo-order: \"missing.txt\": no such file or folder\n",
    }

    expect run_command("--fast").exit_code == 2
    expect run_command("--effort 100001 small").exit_code == 2

    process = start_command("small")
    process.close_output()
    expect process.wait_for_exit(1m) == 141
  })
}

test "a group stays for a guest who arrives just as the stage would have cleared" with scenarios {
  file = """
    start 14:00
    step 60s
    circle Kin
    guest Ada; in Kin
    guest Obi; in Kin
    guest Ngozi; in Kin
    guest Emeka; in Kin
    guest Chidi; in Kin
    guest Bisi; in Kin
    guest Mama; elder; leaves 14:08
    guest Senator; arrives 14:15; leaves 14:18
    photo With Mama; with Kin, Mama
    photo With the Senator; with Kin, Senator
    """
  printed = """
    Photos scheduled: 2 of 2, from 14:00 to 14:17
    Steps in or out: 16
    Average wait for elders: 8 min
    Average wait for other guests: 15 min

    CALL SHEET

    1. With Mama
      14:00  Step in: Ada, Obi, Ngozi, Emeka, Chidi, Bisi, Mama
      14:08  Take the photo, with 7 people
             Step out, free to go: Mama

    2. With the Senator
      14:15  Step in: Senator
      14:17  Take the photo, with 7 people
             Step out, free to go: Ada, Obi, Ngozi, Emeka, Chidi, Bisi, Senator

    RELEASE TIMES

      14:17  Ada, after photo 2
      14:17  Obi, after photo 2
      14:17  Ngozi, after photo 2
      14:17  Emeka, after photo 2
      14:17  Chidi, after photo 2
      14:17  Bisi, after photo 2
      14:08  Mama (elder), after photo 1
      14:17  Senator, after photo 2

    """
  expect_sheet(file, printed)
}

test "a group steps out for a guest who arrives any later than that" with scenarios {
  file = """
    start 14:00
    step 60s
    circle Kin
    guest Ada; in Kin
    guest Obi; in Kin
    guest Ngozi; in Kin
    guest Emeka; in Kin
    guest Chidi; in Kin
    guest Bisi; in Kin
    guest Mama; elder; leaves 14:08
    guest Senator; arrives 14:16
    photo With Mama; with Kin, Mama
    photo With the Senator; with Kin, Senator
    """
  printed = """
    Photos scheduled: 2 of 2, from 14:00 to 14:24
    Steps in or out: 28
    Average wait for elders: 8 min
    Average wait for other guests: 22 min

    CALL SHEET

    1. With Mama
      14:00  Step in: Ada, Obi, Ngozi, Emeka, Chidi, Bisi, Mama
      14:08  Take the photo, with 7 people
             Step out, stay close: Ada, Obi, Ngozi, Emeka, Chidi, Bisi
             Step out, free to go: Mama

    2. With the Senator
      14:16  Step in: Ada, Obi, Ngozi, Emeka, Chidi, Bisi, Senator
      14:24  Take the photo, with 7 people
             Step out, free to go: Ada, Obi, Ngozi, Emeka, Chidi, Bisi, Senator

    RELEASE TIMES

      14:24  Ada, after photo 2
      14:24  Obi, after photo 2
      14:24  Ngozi, after photo 2
      14:24  Emeka, after photo 2
      14:24  Chidi, after photo 2
      14:24  Bisi, after photo 2
      14:08  Mama (elder), after photo 1
      14:24  Senator, after photo 2

    """
  expect_sheet(file, printed)
}

test "joined files are read, with their byte-order marks" with scenarios {
  file = """
    start 15:00
    circle Old Boys
    \u{feff}# From the bride's side
    \u{feff}guest Ada; arrives 06:00
    photo Class of 8:30; with Ada, Old Boys
    """
  printed = """
    Photos scheduled: 1 of 1, from 15:00 to 15:02
    Steps in or out: 2
    Average wait for other guests: 1 min

    CALL SHEET

    1. Class of 8:30
      15:00  Step in: Ada
      15:01  Take the photo, with 1 person
             Step out, free to go: Ada

    RELEASE TIMES

      15:02  Ada, after photo 1

    """
  expect_sheet(file, printed, warnings: [`line 2: warning: the circle "Old Boys" has no guests`])
}

test "a guest gets a stand-by call for each time that they step in" with scenarios {
  file = """
    start 14:00
    notice 10m
    outfit Aso-oke
    outfit White lace; change 20m
    guest Ada
    guest Tunde
    guest Mama; elder
    guest Bisi
    photo With Mama; with Ada, Tunde, Mama; outfit Aso-oke
    photo With Bisi; with Ada, Tunde, Bisi; outfit White lace
    """
  printed = """
    Photos scheduled: 2 of 2, from 14:00 to 14:23
    Steps in or out: 12
    Average wait for elders: 1 min
    Average wait for other guests: 22 min

    CALL SHEET

    == Outfit: Aso-oke ==

    1. With Mama
      14:00  Step in: Ada, Tunde, Mama
      14:01  Take the photo, with 3 people
             Step out, stay close: Ada, Tunde
             Step out, free to go: Mama

    == Outfit: White lace ==

    2. With Bisi
      14:21  Step in: Ada, Tunde, Bisi
      14:22  Take the photo, with 3 people
             Step out, free to go: Ada, Tunde, Bisi

    STAND-BY CALLS

      14:00  For photo 1: Ada, Tunde, Mama
      14:11  For photo 2: Ada, Tunde, Bisi

    RELEASE TIMES

      14:23  Ada, after photo 2
      14:23  Tunde, after photo 2
      14:02  Mama (elder), after photo 1
      14:23  Bisi, after photo 2

    """
  expect_sheet(file, printed)
}

test "a guest who is still close by gets no stand-by call" with scenarios {
  file = """
    start 14:00
    step 0s
    notice 10m
    outfit Aso-oke
    outfit White lace; change 10m
    outfit Reception; change 601s
    guest Ada
    guest Mama; elder
    guest Bisi
    guest Femi
    photo With Mama; with Ada, Mama; outfit Aso-oke
    photo With Bisi; with Ada, Bisi; outfit White lace
    photo With Femi; with Ada, Femi; outfit Reception
    """
  printed = """
    Photos scheduled: 3 of 3, from 14:00 to 14:24
    Steps in or out: 12
    Average wait for elders: 1 min
    Average wait for other guests: 19 min

    CALL SHEET

    == Outfit: Aso-oke ==

    1. With Mama
      14:00  Step in: Ada, Mama
      14:01  Take the photo, with 2 people
             Step out, stay close: Ada
             Step out, free to go: Mama

    == Outfit: White lace ==

    2. With Bisi
      14:11  Step in: Ada, Bisi
      14:12  Take the photo, with 2 people
             Step out, stay close: Ada
             Step out, free to go: Bisi

    == Outfit: Reception ==

    3. With Femi
      14:22  Step in: Ada, Femi
      14:23  Take the photo, with 2 people
             Step out, free to go: Ada, Femi

    STAND-BY CALLS

      14:00  For photo 1: Ada, Mama
      14:01  For photo 2: Bisi
      14:12  For photo 3: Ada, Femi

    RELEASE TIMES

      14:24  Ada, after photo 3
      14:01  Mama (elder), after photo 1
      14:12  Bisi, after photo 2
      14:24  Femi, after photo 3

    """
  expect_sheet(file, printed)
}

test "stand-by calls are worked out in seconds" with scenarios {
  file = """
    start 14:00
    pose 50s
    step 10s
    guest Ada
    guest Mama; elder
    guest Bisi
    guest Tobi
    guest Femi
    guest Chidi
    guest Emeka
    guest Halima
    photo Cousins; with Ada, Femi, Chidi, Emeka
    photo Sisters; with Ada, Bisi, Tobi
    photo With Mama; with Ada, Mama
    notice 100s
    """
  printed = """
    Photos scheduled: 3 of 3, from 14:00 to 14:05
    Steps in or out: 14
    Average wait for elders: 1 min
    Average wait for other guests: 4 min

    CALL SHEET

    1. With Mama
      14:00  Step in: Ada, Mama
      14:01  Take the photo, with 2 people
             Step out, free to go: Mama

    2. Cousins
      14:01  Step in: Femi, Chidi, Emeka
      14:02  Take the photo, with 4 people
             Step out, free to go: Femi, Chidi, Emeka

    3. Sisters
      14:03  Step in: Bisi, Tobi
      14:04  Take the photo, with 3 people
             Step out, free to go: Ada, Bisi, Tobi

    STAND-BY CALLS

      14:00  For photo 1: Ada, Mama
      14:00  For photo 2: Femi, Chidi, Emeka
      14:01  For photo 3: Bisi, Tobi

    RELEASE TIMES

      14:05  Ada, after photo 3
      14:02  Mama (elder), after photo 1
      14:05  Bisi, after photo 3
      14:05  Tobi, after photo 3
      14:03  Femi, after photo 2
      14:03  Chidi, after photo 2
      14:03  Emeka, after photo 2
      --:--  Halima, in no scheduled photo

    """
  expect_sheet(file, printed)
}

test "a replan's stand-by calls begin at `now`, and use its numbers" with scenarios {
  file = """
    start 14:00
    notice 5m
    outfit Aso-oke
    outfit White lace; change 4m; from 15:30
    circle Train
    guest Ada
    guest Mama; elder
    guest Femi
    guest Bisi; in Train
    guest Halima; in Train
    photo With Mama; with Ada, Mama; outfit Aso-oke
    photo With Femi; with Ada, Femi; outfit Aso-oke
    photo Bridal train; with Ada, Train; outfit White lace
    now 15:00; wearing Aso-oke
    taken With Mama
    absent Halima
    """
  printed = """
    Now 15:00. Photos already taken: 1
    Photos scheduled: 2 of 2, from 15:00 to 15:32
    Steps in or out: 8
    Average wait for other guests: 21 min

    CALL SHEET

    == Outfit: Aso-oke ==

    2. With Femi
      15:00  Step in: Ada, Femi
      15:01  Take the photo, with 2 people
             Step out, stay close: Ada
             Step out, free to go: Femi

    == Outfit: White lace ==

    3. Bridal train
             Absent: Halima
      15:30  Step in: Ada, Bisi
      15:31  Take the photo, with 2 people
             Step out, free to go: Ada, Bisi

    STAND-BY CALLS

      15:00  For photo 2: Ada, Femi
      15:25  For photo 3: Ada, Bisi

    RELEASE TIMES

      15:32  Ada, after photo 3
      --:--  Mama (elder), no more photos
      15:02  Femi, after photo 2
      15:32  Bisi, after photo 3
      --:--  Halima, absent

    ALREADY TAKEN

    - With Mama

    """
  expect_sheet(file, printed)
}

test "a long stand-by call is wrapped, and may come before the outfit's turn" with scenarios {
  file = """
    start 14:00
    notice 15m
    outfit Aso-oke; from 14:40
    guest Adaeze Okafor
    guest Babatunde Adeyemi
    guest Chief Chukwuemeka Okafor; elder
    guest Lolo Nkechinyere Okafor; elder
    guest Aunty Ngozi Eze
    guest Oluwadamilola Adeyemi
    guest Halima Abubakar
    guest Senator Ibrahim Bello; elder
    guest Tobi
    photo Everyone; with everyone
    """
  printed = """
    Photos scheduled: 1 of 1, from 14:40 to 14:42
    Steps in or out: 18
    Average wait for elders: 41 min
    Average wait for other guests: 41 min

    CALL SHEET

    == Outfit: Aso-oke ==

    1. Everyone
      14:40  Step in: Adaeze Okafor, Babatunde Adeyemi, Chief Chukwuemeka Okafor,
               Lolo Nkechinyere Okafor, Aunty Ngozi Eze, Oluwadamilola Adeyemi, Halima Abubakar,
               Senator Ibrahim Bello, Tobi
      14:41  Take the photo, with 9 people
             Step out, free to go: Adaeze Okafor, Babatunde Adeyemi, Chief Chukwuemeka Okafor,
               Lolo Nkechinyere Okafor, Aunty Ngozi Eze, Oluwadamilola Adeyemi, Halima Abubakar,
               Senator Ibrahim Bello, Tobi

    STAND-BY CALLS

      14:25  For photo 1: Adaeze Okafor, Babatunde Adeyemi, Chief Chukwuemeka Okafor,
               Lolo Nkechinyere Okafor, Aunty Ngozi Eze, Oluwadamilola Adeyemi, Halima Abubakar,
               Senator Ibrahim Bello, Tobi

    RELEASE TIMES

      14:42  Adaeze Okafor, after photo 1
      14:42  Babatunde Adeyemi, after photo 1
      14:42  Chief Chukwuemeka Okafor (elder), after photo 1
      14:42  Lolo Nkechinyere Okafor (elder), after photo 1
      14:42  Aunty Ngozi Eze, after photo 1
      14:42  Oluwadamilola Adeyemi, after photo 1
      14:42  Halima Abubakar, after photo 1
      14:42  Senator Ibrahim Bello (elder), after photo 1
      14:42  Tobi, after photo 1

    """
  expect_sheet(file, printed)
}

test "with a notice of 0s, guests stand by as they step in" with scenarios {
  file = """
    start 14:00
    notice 0s
    pose 2m
    guest Ada
    guest Mama; elder
    guest Bisi
    photo With Bisi; with Ada, Bisi
    photo With Mama; with Ada, Mama
    """
  printed = """
    Photos scheduled: 2 of 2, from 14:00 to 14:05
    Steps in or out: 6
    Average wait for elders: 2 min
    Average wait for other guests: 4 min

    CALL SHEET

    1. With Mama
      14:00  Step in: Ada, Mama
      14:02  Take the photo, with 2 people
             Step out, free to go: Mama

    2. With Bisi
      14:02  Step in: Bisi
      14:04  Take the photo, with 2 people
             Step out, free to go: Ada, Bisi

    STAND-BY CALLS

      14:00  For photo 1: Ada, Mama
      14:02  For photo 2: Bisi

    RELEASE TIMES

      14:05  Ada, after photo 2
      14:03  Mama (elder), after photo 1
      14:05  Bisi, after photo 2

    """
  expect_sheet(file, printed)
}

test "with no scheduled photo, there are no stand-by calls" with scenarios {
  file = """
    start 14:00
    notice 10m
    guest Ada
    guest Femi
    photo With Femi; with Ada, Femi
    absent Femi
    """
  printed = """
    Photos scheduled: 0 of 1

    UNSCHEDULED

    - With Femi
      It needs Femi (absent).

    RELEASE TIMES

      --:--  Ada, in no scheduled photo
      --:--  Femi, absent

    """
  expect_sheet(file, printed)
}

test "a named file is read with `--effort`, and its `elder-weight` decides who waits"
    with scenarios {
  file = """
    start 14:00
    elder-weight 2
    guest Mama; elder
    guest Bisi
    guest Tobi
    guest Femi
    photo Mama; with Mama
    photo Friends; with Bisi, Tobi, Femi
    """
  printed = """
    Photos scheduled: 2 of 2, from 14:00 to 14:03
    Steps in or out: 8
    Average wait for elders: 2 min
    Average wait for other guests: 1 min

    CALL SHEET

    1. Friends
      14:00  Step in: Bisi, Tobi, Femi
      14:01  Take the photo, with 3 people
             Step out, free to go: Bisi, Tobi, Femi

    2. Mama
      14:01  Step in: Mama
      14:02  Take the photo, with 1 person
             Step out, free to go: Mama

    RELEASE TIMES

      14:03  Mama (elder), after photo 2
      14:02  Bisi, after photo 1
      14:02  Tobi, after photo 1
      14:02  Femi, after photo 1

    """
  with_tool(() => {
    write_file("wedding.txt", file)
    expect run_command("--effort 100 wedding.txt") == CommandResult { stdout: printed }
  })
}
