const example: Str = embed "../example/rules.txt"
const shortest = "repaint days: 0\nmoving days: 1\nnotice days: 0\n"

fn mistake_in(text: Str) -> Text {
  _ = parse(text) catch e { return e.message }
  "no mistake"
}

test "the example's rules are read" {
  expect parse(example) == Rules {
    repaint_days: 14,
    moving_days: 5,
    notice_days: 21,
    answer_days: 7,
    move_in_days: [1, 15],
    people_per_room: 2,
    priorities: [
      Priority { who: :group("urgent") },
      Priority { who: :group("children"), from_rooms: 4 },
      Priority { who: :tenants_of_the_estate },
      Priority { who: :tenants },
    ],
  }
}

test "case, spaces and Windows line endings don't matter" {
  read = parse("\u{feff}{shortest}  Priority : Group  ÆLDRE \r\n")
  expect read.priorities == [Priority { who: :group("ældre") }]
}

test "a mistake is reported with its line" {
  expect mistake_in("") == `there's no line for "repaint days"`
  expect mistake_in("repaint days: 0\nnotice days: 0") == `there's no line for "moving days"`
  expect mistake_in("repaint days: 0\nmoving days: 1") == `there's no line for "notice days"`
  expect mistake_in("repaint days 3") == `expected "name: value", on line 1`
  expect mistake_in("repaint days: -1") == "expected a number of days, on line 1"
  expect mistake_in("moving days: 0") == "expected a number from 1 up, on line 1"
  expect mistake_in("# Hi\n\npaint: 1") == `there's no rule called "paint", on line 3`
  expect mistake_in(shortest + "notice days: 1") == "notice days is set twice, on line 4"
  expect mistake_in("move in on: 1, 32").starts_with("expected days of the month")
  expect mistake_in("move in on:").starts_with("expected days of the month")
  expect mistake_in("priority: friends").starts_with(`expected "tenants"`)
  expect mistake_in("priority: group , from 2 rooms").starts_with(`expected "tenants"`)
  expect mistake_in("priority: tenants, big") == `expected "from N rooms", on line 1`
}

test "the answer days are optional, and from 1 to 365" {
  expect parse(shortest).answer_days is none
  days = each(1, 365)
  expect parse(shortest + "answer days: {days}").answer_days == days
  expect mistake_in(shortest + "answer days: {each("0", "366", "-7", "", "a week")}")
    == "expected a number of days from 1 to 365, on line 4"
}

test "a group's name can't end in a number of rooms" {
  name = each("children from 5 rooms", "Children  From\u{a0}5 Rooms", "from 5 rooms")
  expect mistake_in("priority: group {name}{each("", ", from 4 rooms")}")
    == `expected a comma before "from 5 rooms", on line 1`
  expect mistake_in(shortest + "priority: group moved from damp rooms") == "no mistake"
}

test "no line makes the reader panic" (line: Text) { _ = mistake_in(shortest + line) }
