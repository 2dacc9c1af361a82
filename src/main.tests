// These tests run the real main on a simulated machine. Here are the helpers, the command line and
// the plain calls. Each other subject has a main_*.tests file of its own.
import server/scenarios { CommandResult, run_command, start_command, write_file }

const small = """
  start 13:00
  end 15:00
  step 10s
  circle Couple
  circle Okafors
  outfit Aso-oke
  outfit Lace; change 20m
  guest Ada; in Couple, Okafors
  guest Tunde; in Couple
  guest Mama; elder; in Okafors; leaves 13:30
  guest Obi; in Okafors
  guest Bisi; arrives 13:45
  guest Femi
  photo With Mama; with Couple, Mama
  photo Young Okafors; with Couple, Okafors; without elders; outfit Aso-oke
  photo Best friend; with Ada, Bisi; outfit Lace
  photo Mama and Bisi; with Mama, Bisi
  """

const small_sheet = """
  Photos scheduled: 3 of 4, from 13:00 to 13:47
  Steps in or out: 12
  Average wait for elders: 2 min
  Average wait for other guests: 13 min

  UNSCHEDULED

  - Mama and Bisi
    It can't be called before 13:45 (Bisi arrives), and has to be taken by 13:30 (Mama leaves).
    There's no such time.

  CALL SHEET

  == Outfit: Aso-oke ==

  1. With Mama
    13:00  Step in: Ada, Tunde, Mama
    13:01  Take the photo, with 3 people
           Step out, free to go: Mama

  2. Young Okafors
    13:01  Step in: Obi
    13:02  Take the photo, with 3 people
           Step out, stay close: Ada
           Step out, free to go: Tunde, Obi

  == Outfit: Lace ==

  3. Best friend
    13:45  Step in: Ada, Bisi
    13:46  Take the photo, with 2 people
           Step out, free to go: Ada, Bisi

  RELEASE TIMES

    13:47  Ada, after photo 3
    13:03  Tunde, after photo 2
    13:02  Mama (elder), after photo 1
    13:03  Obi, after photo 2
    13:47  Bisi, after photo 3
    --:--  Femi, in no scheduled photo

  """

// Runs a test's commands on a machine that has the small wedding in a file.
pub fn with_tool(scene: fn()) {
  scenarios.run(main, autostart: false, files: [("small", small)], scene)
}

pub fn on_stderr(messages: [Text]) -> Text {
  messages.map(message => "photo-order: {message}\n").join("")
}

pub fn expect_sheet(file: Str, printed: Str, warnings: List<Text> = []) {
  expected = CommandResult { stdout: printed, stderr: on_stderr(warnings) }
  with_tool(() => { expect run_command("", input: file) == expected })
}

pub fn expect_mistakes(file: Str, messages: List<Text>) {
  refusal = CommandResult { exit_code: 1, stderr: on_stderr(messages) }
  with_tool(() => { expect run_command("", input: file) == refusal })
}

pub fn expect_mistake(file: Str, message: Str) { expect_mistakes(file, [message]) }

test "prints the sheet, from a file or from standard input" with scenarios {
  with_tool(() => {
    expect run_command("small") == CommandResult { stdout: small_sheet }
    expect run_command("", input: small) == CommandResult { stdout: small_sheet }
  })
}

test "a wedding with no guests or photos" with scenarios {
  expect_sheet("start 13:00", "Photos scheduled: 0 of 0\n")
}

test "a missing file, a wrong option and a closed pipe" with scenarios {
  with_tool(() => {
    expect run_command("missing.txt") == CommandResult {
      exit_code: 2,
      stderr: "photo-order: \"missing.txt\": no such file or folder\n",
    }

    expect run_command("--fast").exit_code == 2
    expect run_command("--effort 100001 small").exit_code == 2

    process = start_command("small")
    process.close_output()
    expect process.wait_for_exit(1m) == 141
  })
}

test "joined files are read, with their byte-order marks" with scenarios {
  file = """
    start 15:00
    circle Old Boys
    \u{feff}# From the bride's side
    \u{feff}guest Ada; arrives 06:00
    photo Class of 8:30; with Ada, Old Boys
    """
  printed = """
    Photos scheduled: 1 of 1, from 15:00 to 15:02
    Steps in or out: 2
    Average wait for other guests: 1 min

    CALL SHEET

    1. Class of 8:30
      15:00  Step in: Ada
      15:01  Take the photo, with 1 person
             Step out, free to go: Ada

    RELEASE TIMES

      15:02  Ada, after photo 1

    """
  expect_sheet(file, printed, warnings: [`line 2: warning: the circle "Old Boys" has no guests`])
}

test "a named file is read with `--effort`, and its `elder-weight` decides who waits"
    with scenarios {
  file = """
    start 14:00
    elder-weight 2
    guest Mama; elder
    guest Bisi
    guest Tobi
    guest Femi
    photo Mama; with Mama
    photo Friends; with Bisi, Tobi, Femi
    """
  printed = """
    Photos scheduled: 2 of 2, from 14:00 to 14:03
    Steps in or out: 8
    Average wait for elders: 2 min
    Average wait for other guests: 1 min

    CALL SHEET

    1. Friends
      14:00  Step in: Bisi, Tobi, Femi
      14:01  Take the photo, with 3 people
             Step out, free to go: Bisi, Tobi, Femi

    2. Mama
      14:01  Step in: Mama
      14:02  Take the photo, with 1 person
             Step out, free to go: Mama

    RELEASE TIMES

      14:03  Mama (elder), after photo 2
      14:02  Bisi, after photo 1
      14:02  Tobi, after photo 1
      14:02  Femi, after photo 1

    """
  with_tool(() => {
    write_file("wedding.txt", file)
    expect run_command("--effort 100 wedding.txt") == CommandResult { stdout: printed }
  })
}

test "a group stays for a guest who arrives just as the stage would have cleared" with scenarios {
  file = """
    start 14:00
    step 60s
    circle Kin
    guest Ada; in Kin
    guest Obi; in Kin
    guest Ngozi; in Kin
    guest Emeka; in Kin
    guest Chidi; in Kin
    guest Bisi; in Kin
    guest Mama; elder; leaves 14:08
    guest Senator; arrives 14:15; leaves 14:18
    photo With Mama; with Kin, Mama
    photo With the Senator; with Kin, Senator
    """
  printed = """
    Photos scheduled: 2 of 2, from 14:00 to 14:17
    Steps in or out: 16
    Average wait for elders: 8 min
    Average wait for other guests: 15 min

    CALL SHEET

    1. With Mama
      14:00  Step in: Ada, Obi, Ngozi, Emeka, Chidi, Bisi, Mama
      14:08  Take the photo, with 7 people
             Step out, free to go: Mama

    2. With the Senator
      14:15  Step in: Senator
      14:17  Take the photo, with 7 people
             Step out, free to go: Ada, Obi, Ngozi, Emeka, Chidi, Bisi, Senator

    RELEASE TIMES

      14:17  Ada, after photo 2
      14:17  Obi, after photo 2
      14:17  Ngozi, after photo 2
      14:17  Emeka, after photo 2
      14:17  Chidi, after photo 2
      14:17  Bisi, after photo 2
      14:08  Mama (elder), after photo 1
      14:17  Senator, after photo 2

    """
  expect_sheet(file, printed)
}

test "a group steps out for a guest who arrives any later than that" with scenarios {
  file = """
    start 14:00
    step 60s
    circle Kin
    guest Ada; in Kin
    guest Obi; in Kin
    guest Ngozi; in Kin
    guest Emeka; in Kin
    guest Chidi; in Kin
    guest Bisi; in Kin
    guest Mama; elder; leaves 14:08
    guest Senator; arrives 14:16
    photo With Mama; with Kin, Mama
    photo With the Senator; with Kin, Senator
    """
  printed = """
    Photos scheduled: 2 of 2, from 14:00 to 14:24
    Steps in or out: 28
    Average wait for elders: 8 min
    Average wait for other guests: 22 min

    CALL SHEET

    1. With Mama
      14:00  Step in: Ada, Obi, Ngozi, Emeka, Chidi, Bisi, Mama
      14:08  Take the photo, with 7 people
             Step out, stay close: Ada, Obi, Ngozi, Emeka, Chidi, Bisi
             Step out, free to go: Mama

    2. With the Senator
      14:16  Step in: Ada, Obi, Ngozi, Emeka, Chidi, Bisi, Senator
      14:24  Take the photo, with 7 people
             Step out, free to go: Ada, Obi, Ngozi, Emeka, Chidi, Bisi, Senator

    RELEASE TIMES

      14:24  Ada, after photo 2
      14:24  Obi, after photo 2
      14:24  Ngozi, after photo 2
      14:24  Emeka, after photo 2
      14:24  Chidi, after photo 2
      14:24  Bisi, after photo 2
      14:08  Mama (elder), after photo 1
      14:24  Senator, after photo 2

    """
  expect_sheet(file, printed)
}
