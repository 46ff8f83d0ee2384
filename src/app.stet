// The state of the interface, and what the administrator can do to it. The state is copied for each
// key, so its large parts are frozen.
import time { Date }
import ./dates
import ./outline { Row }
import ./plan { Obstacle, Plan }
import ./register { HomeId }

// What the last key did, or why it didn't.
pub type Notice = quiet | done(Text) | problem(Text)

pub type App {
  pub readonly plan: Frozen<Plan>,
  pub readonly rows: Frozen<List<Row>>,
  pub readonly selected: Size = 0,
  pub notice: Notice = :quiet,
}

pub fn App.new(take plan: Plan) -> App {
  rows = outline.rows(plan)
  App { plan: Frozen.of(plan), rows: Frozen.of(rows) }
}

// This is none only if nothing is vacant.
pub fn App.row(self) -> Row? { @rows.get(@selected) }

pub fn App.select(edit self, index: Size) {
  if index != @selected { @notice = :quiet }
  @selected = index
}

fn App.select_home(edit self, home: HomeId) {
  @selected = @rows.find_where(row => row.home == home) else panic("that home is in the outline")
}

// Applies a decision about the selected home to a copy of the plan, and keeps the copy if it
// succeeds. The decision returns what to tell the administrator.
fn App.decide(edit self, decision: fn(edit Plan, HomeId) -> Text fails Obstacle) -> Bool {
  home = @row()?.home else return false
  var draft = copy @plan.value
  message = decision(edit draft, home) catch e {
    @notice = :problem(e.message)
    return false
  }

  @rows = Frozen.of(outline.rows(draft))
  @plan = Frozen.of(draft)
  @select_home(home)
  @notice = :done(message)
  true
}

// Nests the proposed applicant under the selected home, and goes on to the home that this opens.
pub fn App.offer(edit self, today: Date) {
  var opened: HomeId? = none
  is_done = @decide((edit draft, home) => {
    offer = draft.offer(home, today)
    opened = offer.frees?.home
    name = draft.register.name_of(offer.household)
    "Offered {home} to {name}, to move in on {dates.short(offer.move_in)}."
  })

  if is_done and opened is some(home) { @select_home(home) }
}
