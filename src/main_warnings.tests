// The warnings that the command gives beside a sheet.
import server/scenarios { run_command }
import ./main { expect_mistake, expect_sheet, on_stderr, with_tool }

fn sheet_for(file: Str) -> Text {
  var printed = ""
  with_tool(() => { printed = run_command("", input: file).stdout })
  printed
}

test "an empty circle gets a warning, and the sheet is the same" with scenarios {
  file = "start 15:00\ncircle Old Boys\nguest Ada\nphoto P; with Ada"
  expect_sheet("{file}, Old Boys", sheet_for(file), warnings: [
    `line 2: warning: the circle "Old Boys" has no guests`,
  ])
}

test "a photo with the elders gets a warning if nobody is one" with scenarios {
  file = "start 14:00\nguest Ada\nguest Mama\nphoto With the elders; with Ada"
  expect_sheet("{file}, Elders\n", sheet_for(file), warnings: [
    `line 4: warning: "elders" puts nobody in this photo`,
  ])
}

test "a photo gets a warning if it excludes the whole of one of its circles" with scenarios {
  file = """
    start 14:00
    circle Umuada
    guest Ada
    guest Mama; elder; in Umuada
    photo Young Umuada; with Ada
    """
  expect_sheet("{file}, umuada; without elders\n", sheet_for(file), warnings: [
    `line 5: warning: "Umuada" puts nobody in this photo`,
  ])
}

test "names may be spelt loosely, and both kinds of warning go in line order" with scenarios {
  file = """
    Start 14:00
    photo Family; WITH kin,  ADA  okafor, Elders; without children
    circle Children
    photo Cousins; with Obi, Kin; without obi
    circle Kin
    guest Ada Okafor
    guest Obi; in Kin
    guest Chidi; in Kin
    guest Ngozi; in kin

    """.replace("\n", "\r\n")
  printed = """
    Photos scheduled: 2 of 2, from 14:00 to 14:03
    Steps in or out: 8
    Average wait for other guests: 2 min

    CALL SHEET

    1. Family
      14:00  Step in: Ada Okafor, Obi, Chidi, Ngozi
      14:01  Take the photo, with 4 people
             Step out, free to go: Ada Okafor, Obi

    2. Cousins
      14:02  Take the photo, with 2 people
             Step out, free to go: Chidi, Ngozi

    RELEASE TIMES

      14:02  Ada Okafor, after photo 1
      14:02  Obi, after photo 1
      14:03  Chidi, after photo 2
      14:03  Ngozi, after photo 2

    """
  expect_sheet(file, printed, warnings: [
    `line 2: warning: "elders" puts nobody in this photo`,
    `line 3: warning: the circle "Children" has no guests`,
    `line 4: warning: "Obi" puts nobody in this photo`,
  ])
}

data CircleUse { has_guest: Bool, is_included: Bool, is_excluded: Bool }

// The two photos come first. They name the circles backwards and in another case, and then
// `elders`, of whom there are none. Each circle takes two lines, from line 4.
fn file_using(circles: [CircleUse]) -> Text {
  var clauses = "with elders", declarations = ""
  for id, circle in circles {
    if circle.is_included { clauses = "with c{id}; {clauses}" }
    if circle.is_excluded { clauses = "without c{id}; {clauses}" }
    guest = if circle.has_guest { "guest G{id}; in C{id}" } else { "" }
    declarations.add("circle C{id}\n{guest}\n")
  }

  "start 13:00\nphoto P; {clauses}\nphoto Q; {clauses}\n{declarations}"
}

fn warnings_for_photo(line: Int, circles: [CircleUse]) -> List<Text> {
  has_people = circles.any(it => it.has_guest and it.is_included and not it.is_excluded)
  if not has_people { return [] }
  var names = List<Text>()
  for id, circle in reverse circles {
    if circle.has_guest and circle.is_included and circle.is_excluded { names.push("C{id}") }
  }

  names.push("elders")
  names.map(name => "line {line}: warning: \"{name}\" puts nobody in this photo")
}

test "an empty circle is warned of once, and a name that supplies nobody at each photo" (
  circles: [CircleUse; 4],
) with scenarios {
  var warnings = warnings_for_photo(2, circles) + warnings_for_photo(3, circles)
  for id, circle in circles {
    if not circle.has_guest and (circle.is_included or circle.is_excluded) {
      warnings.push("line {4 + 2 * id}: warning: the circle \"C{id}\" has no guests")
    }
  }

  with_tool(() => {
    run = run_command("--effort 0", input: file_using(circles))
    expect run.exit_code == 0 and run.stderr == on_stderr(warnings)
  })
}

test "a file that has a mistake gets no warnings" (circles: [CircleUse; 4]) with scenarios {
  expect_mistake("{file_using(circles)}guest", "line 12: the guest needs a name")
}
