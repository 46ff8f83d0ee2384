// What the outline shows, and getting around in it.
import system { FakeDisk }
import ../samples { Files, example_homes, one_long_chain }
import ./desk { Desk, down, empty_files, inside, saved_records, up }

with Fs, Disk, FileInfo, FileControl = FakeDisk.new()

test "each vacancy starts with a proposal" {
  var desk = Desk.start()
  expect inside(desk.press("")).contains("""
    B-04 Birkevej 12 · 5 rooms · ready 15 Mar 2027
    └ Proposed: Familien Holm · could move 15 Mar 2027
    S-01 Søgade 3, st. · 2 rooms · ready 8 Apr 2027
    └ Proposed: Inger Mortensen · could move 15 Apr 2027
    """)
}

test "the screen says when there's nothing to offer" {
  unwanted = example_homes.replace("11200", "20000").replace("2027-04-01", "9999-12-31")
  var desk = Desk.start(Files { homes: unwanted })
  expect desk.press("\r").contains("No eligible applicant is free")
  expect desk.press("{down}\r").contains("That move would fall after the year 9999.")

  var idle = Desk.start(empty_files())
  expect idle.press("\r").contains("Nothing is vacant.")
}

test "n goes round the homes that have no offer" {
  var desk = Desk.start()
  _ = desk.press("\rn")
  expect desk.selected_home() == "S-01"
  _ = desk.press("fyn")
  expect desk.selected_home() == "B-03"
  expect desk.press("fyn").contains("Every vacancy has an offer.")
}

test "/ finds a row by a name or an address, in any case" {
  var desk = Desk.start()
  _ = desk.press("fy/freja\r")
  expect desk.selected_home() == "M-01"
  _ = desk.press("/SØGADE\r")
  expect desk.selected_home() == "S-01"
  expect desk.press("/Nobody\r").contains("No vacancy or offer matches that.")
}

test "the keys fit on a small terminal" {
  var desk = Desk.start()
  expect desk.press("").contains("? keys  q quit")
  expect desk.press("\r{up}").contains("? keys  q quit")
  expect desk.press("?").contains("which unravels the chain below")
}

test "? shows every key at 80 columns by 24 rows" {
  var desk = Desk.start()
  screen = desk.press("?")
  for key in "↓ n / Enter f s a r w d x Tab u o P h q".words() {
    expect screen.contains(" {key}  ")
  }

  expect screen.contains("d  Put off its move") and screen.contains("escape close")
}

test "after any keys and clicks, on any screen, what's shown is what's saved" (
  choices: List<u8>,
  columns: u8,
  rows: u8,
  is_empty: Bool,
) {
  run_as_written()  // A save that fails has its own test.
  files = if is_empty { empty_files() } else { Files {} }
  var desk = Desk.start(files, size: (Int(columns), Int(rows)))
  _ = desk.press("")
  for choice in choices {
    events = desk.session.active_events().filter(event => event != :key(:char('q'), :plain))
    desk.session.send_event(events[choice % events.size])
    _ = desk.press("")

    expect saved_records() == desk.app.plan.records()
    expect desk.app.rows.count(row => row.offer is not none) == desk.app.plan.offers.size
    if copy desk.app.row() is some(row) {
      // The dialogs name this applicant, so it has to be the one that the decision is about.
      expect desk.app.applicant == (row.offer?.household else desk.app.plan.proposal(row.home))
    }
  }

  for row in copy desk.app.rows.value {
    if row.offer is none {
      expect desk.app.applicant_in(row) == desk.app.plan.proposal(row.home)
    }
  }
}

test "of vacancies from the same day, the lower id is first, though the other is ready sooner" {
  lines = example_homes.replace("2027-04-01", "2027-03-01").lines().map(line => Text(line))
  homes = (lines[..1] + lines[1..].reversed()).join("\n")
  var desk = Desk.start(Files { homes }, size: (100, 40))
  expect inside(desk.press("")).contains("""
    B-04 Birkevej 12 · 5 rooms · ready 15 Mar 2027
    └ Proposed: Familien Holm · could move 15 Mar 2027
    S-01 Søgade 3, st. · 2 rooms · ready 8 Mar 2027
    """)
}

test "a vacancy whose date isn't known is last, and its proposal has no date" {
  homes = example_homes.replace("2027-03-01", "9999-12-31")
  var desk = Desk.start(Files { homes }, size: (100, 40))
  expect inside(desk.press("")).contains("""
    └ Proposed: Inger Mortensen · could move 15 Apr 2027
    B-04 Birkevej 12 · 5 rooms · never ready
    └ Proposed: Familien Holm

    """)
}

test "a chain is only indented for its first five moves" {
  var desk = Desk.start(one_long_chain(tenants: 7), size: (100, 40))
  screen = desk.press("fy")
  expect screen.contains("Made 7 offers.")

  lines = inside(screen).lines().map(line => Text(line))
  starts = [
    "H0 ",
    "  └ H1 ",
    "      └ H2 ",
    "          └ H3 ",
    "              └ H4 ",
    "                  └ H5 ",
    "                  └ H6 ",
    "                  └ H7 ",
  ]
  for start in starts { expect lines.any(line => line.starts_with(start)) }
}
