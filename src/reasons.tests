import ./reader

fn reason(clauses: Str) -> List<Text> {
  wedding = reader.read("""
    start 13:00
    end 17:00
    guest Ada
    guest Early; leaves 14:00
    guest Late; arrives 14:30
    guest Brief; arrives 13:30; leaves 13:31
    outfit Aso-oke; until 14:10
    outfit Lace; change 20m; from 15:00; until 16:00
    guest Last; arrives 16:00
    photo P; {clauses}
    """)
  explain(wedding, wedding.photos[0]).lines().map(line => Text(line))
}

test "each reason" {
  expect reason("with Ada; without everyone")
    == ["Nobody is in it, once the exclusions are applied."]
  expect reason("with Ada, Early, Late") == [
    "It can't be called before 14:30 (Late arrives), and has to be taken by 14:00 (Early leaves).",
    "There's no such time.",
  ]
  expect reason("with Brief")[1] == "That's less than the 63 seconds it takes."
  expect reason("with Early; outfit Lace") == [
    "It can't be called before 13:00 (the start), and has to be taken by 14:00 (Early leaves).",
    "The couple aren't in Lace for long enough in that time.",
  ]
  expect reason("with Last") == [
    "It can't be called before 16:00 (Last arrives), and has to be taken by 17:00 (the end).",
    "The couple aren't in any outfit for long enough in that time.",
  ]
  expect reason("with Ada")[1] == "No room was found for it among the other photos."
  expect reason("with Ada; outfit Lace")[1]
    == "No room was found for it in Lace among the other photos."
}
