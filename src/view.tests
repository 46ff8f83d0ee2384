// A Session runs the view with no terminal.
import ./plan { Plan }
import ./samples { date, example, example_applicants, example_homes, example_rules, read_register }

const up = "\x1b[A"
const down = "\x1b[B"

type Desk { app: App, session: ui.Session, today: Date = date("2027-01-07") }

fn Desk.new(take register: Register, size: (Int, Int) = (80, 24)) -> Desk {
  Desk { app: App.new(Plan.new(register)), session: ui.Session.new(size) }
}

// Returns the screen after these keys.
fn Desk.press(edit self, keys: Str) -> Text {
  @session.send_keys(keys)
  edit app = @app
  today = @today
  @session.render((edit provider) => with ui.View = edit provider { show(edit app, today) }).text()
}

// Returns the screen's rows without the panels' sides.
fn inside(screen: Str) -> Text {
  screen.lines().map(line => line.trim_prefix("│").trim_suffix("│").trim_end()).join("\n")
}

test "each vacancy starts with a proposal" {
  var desk = Desk.new(example())
  expect inside(desk.press("")).contains("""
    B-04 Birkevej 12 · 5 rooms · ready 15 Mar 2027
    └ Proposed: Familien Holm · could move 15 Mar 2027
    S-01 Søgade 3, st. · 2 rooms · ready 8 Apr 2027
    └ Proposed: Inger Mortensen · could move 15 Apr 2027
    """)
}

test "Enter nests the applicant, and goes on to the home that opens beneath" {
  var desk = Desk.new(example())
  screen = desk.press("\r\r")
  expect inside(screen).contains("""
    B-04 Birkevej 12 · 5 rooms · ready 15 Mar 2027
    └ Offered: Familien Holm · moves 15 Mar 2027
      └ B-03 Birkevej 5, 1. tv · 4 rooms · ready 10 Apr 2027
        └ Offered: Familien Nguyen · moves 15 Apr 2027
          └ S-02 Søgade 3, 2. tv · 3 rooms · ready 4 May 2027
            └ Proposed: Mette og Jonas Krogh · could move 15 May 2027
    """)
  expect screen.contains("Offered B-03 to Familien Nguyen, to move in on 15 Apr 2027.")
}

test "holding Enter stops at the end of the chain" {
  var desk = Desk.new(example())
  expect desk.press("\r".repeat(9)).contains("Poul Erik Juhl · moves 15 Jul 2027 · chain ends")
  expect desk.app.plan.offers.size == 5
}

test "an offer in one chain changes the proposal in another" {
  var desk = Desk.new(example())
  expect desk.press("\r{down}\r").count("Proposed: Familien Nguyen") == 2
  expect desk.press("\r{up}{up}{up}").contains("Proposed: Familien Østergaard")
}

test "an offer that's unanswered on its moving date is overdue" {
  var desk = Desk.new(example())
  _ = desk.press("\r")
  desk.today = date("2027-03-15")
  expect desk.press("").contains("Overdue: Familien Holm")
}

test "the screen says when there's nothing to offer" {
  unwanted = example_homes.replace("11200", "20000").replace("2027-04-01", "9999-12-31")
  var desk = Desk.new(read_register(example_rules, unwanted, example_applicants))
  expect desk.press("\r").contains("No eligible applicant is free")
  expect desk.press("{down}\r").contains("That move would fall after the year 9999.")

  var idle = Desk.new(read_register(example_rules, "", ""))
  expect idle.press("\r").contains("Nothing is vacant.")
}
