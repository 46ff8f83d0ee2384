// Compares a Plan with a slow, plain model of the spec, in small associations where households
// compete for the same homes and often tie. The model calls nothing of the program's.
import json
import time { Date }
import ./closing
import ./lapsing
import ./outline
import ./plan { Plan }
import ./post
import ./records { Mailing, Records }
import ./register { Home, HomeId, Household, HouseholdId, Register, Wishes }
import ./rules { AnswerDays, Priority, Rules }
import ./samples { date, home, household }

const home_count = 6
const start = date("2027-01-07")

type Slot = Int where 0 <= it < home_count
type Few = Int where 0 <= it <= 2
type MovingDays = Int where 1 <= it <= 60
type Delay = Int where -1 <= it <= 91

type Action =
  | offer
  | fill
  | pass_over
  | refuse
  | withdraw
  | accept
  | put_off(days: Delay, to_next_month: Bool)
  | reinstate
  | send
  | close_silent
  | wait
  | wait_a_year
  | restart
  | edit_row(RowEdit)
  | change_moving_days(MovingDays)
  | finish_move
  | finish_and_edit(RowEdit, days_after_eve: Few)

type RowEdit = name | since | both | apply_again(days_after_yesterday: Few)

// At first, homes 0 and 1 are vacant. Households 2 to 5 live in the homes with their numbers, and
// the others are from outside.
data World {
  homes: [HomeTraits; home_count],
  households: [HouseholdTraits; 8],
  any_day: Bool,
  answer_weeks: Few,
  moving_days: MovingDays,
}

data HomeTraits { extra_rooms: Few, is_south: Bool, repaint_weeks: Few, vacant_in_months: Few }
data HouseholdTraits { years: Few, is_urgent: Bool, is_choosy: Few }

// The cells of a household's row that get edited. A day is counted from `start`.
data Row { name: Int, since: Int, lives_in: Int? }

// Each decision has the household's row as it was then.
data Move {
  home: Int,
  household: Int,
  was: Row,
  made_on: Int,
  day: Int,
  // This only matters for a tenant.
  last_day: Int,
  is_accepted: Bool = false,
  is_sent: Bool = false,
  was_ever_sent: Bool = false,
  answer_by: Int? = none,
}

data Excluded { home: Int, household: Int, was: Row, made_on: Int }
data Finished { move: Move, was: Row }

data Model {
  world: World,
  rows: List<Row>,
  // Each home's vacant_from.
  listed: List<Int?>,
  moving_days: MovingDays,
  today: Int = 0,
  moves: List<Move> = [],
  excluded: List<Excluded> = [],
  finished: List<Finished> = [],
  // The withdrawal letters that are due, each with the step at which its offer ended.
  owed: List<(Int, Text)> = [],
  step: Int = 0,
}

fn Model.new(world: World) -> Model {
  var model = Model { world, rows: [], listed: [], moving_days: world.moving_days }
  for person, wants in world.households {
    lives_in: Int? = if 2 <= person < home_count { person } else { none }
    model.rows.push(Row { name: 0, since: -3 - 365 * wants.years, lives_in })
  }

  for place, traits in world.homes {
    model.listed.push(if place < 2 { 30 * traits.vacant_in_months - 30 } else { none })
  }

  model
}

fn day(number: Int) -> Date {
  start.plus_days(number) else panic("a test doesn't last that long")
}

fn Model.move_out_of(self, place: Int) -> Move? {
  @moves.first_where(move => @rows[move.household].lives_in == place)
}

fn Model.vacant_from(self, place: Int) -> Int? {
  @listed[place] else @move_out_of(place).map(move => move.last_day + 1)
}

// Says whether the tenant's move, or one that it needs, was due before today and has no answer.
fn Model.is_beneath_overdue(self, place: Int) -> Bool {
  above = @move_out_of(place) else return false
  above.day < @today and not above.is_accepted or @is_beneath_overdue(above.home)
}

fn Model.is_newcomer(self, person: Int, was: Row) -> Bool {
  @rows[person].name != was.name and @rows[person].since != was.since
}

fn Model.binds(self, excluded: Excluded, place: Int, person: Int) -> Bool {
  excluded.home == place and excluded.household == person and not @is_newcomer(person, excluded.was)
}

fn Model.has_moved(self, person: Int) -> Bool {
  since = @rows[person].since
  @finished.any(done => {
    has_applied_again = since > done.move.made_on and since != done.move.was.since
    done.move.household == person and not @is_newcomer(person, done.was) and not has_applied_again
  })
}

fn Model.exclude(edit self, place: Int, person: Int) {
  @excluded.push(Excluded { home: place, household: person, was: @rows[person], made_on: @today })
}

fn Model.proposed(self, place: Int) -> Int? {
  traits = @world.homes[place]
  var line = List<(Bool, Bool, Bool, Int, Int)>()
  for person, wants in @world.households {
    if @moves.any(move => move.household == person) { continue }
    if @excluded.any(excluded => @binds(excluded, place, person)) { continue }
    row = @rows[person]
    if @has_moved(person) or row.lives_in == place { continue }
    if wants.is_choosy == 2 and traits.extra_rooms == 0 { continue }

    is_urgent = wants.is_urgent and traits.extra_rooms > 0
    is_neighbor = row.lives_in is some(own) and @world.homes[own].is_south == traits.is_south
    is_later = not is_urgent and not is_neighbor
    line.push((not is_urgent, is_later, is_later and row.lives_in is none, row.since, person))
  }

  line.min().map(first => first.4)
}

fn Model.offer(edit self, place: Int, person: Int, vacant_from: Int) {
  var moving = @today + 10
  while moving < vacant_from + 7 * @world.homes[place].repaint_weeks
      or not (@world.any_day or day(moving).day == 1) {
    moving += 1
  }

  @moves.push(Move {
    home: place,
    household: person,
    was: @rows[person],
    made_on: @today,
    day: moving,
    last_day: moving + @moving_days - 1,
  })
}

// Returns false, and changes nothing, if the date isn't allowed or would leave any home unready.
fn Model.put_off(edit self, at: Size, moving: Int) -> Bool {
  move = @moves[at]
  is_lease_day = @world.any_day or day(moving).day == 1
  if not (is_lease_day and max(@today, move.day) < moving <= move.day + 90) { return false }

  var after = copy self
  last_day = max(move.last_day, moving + @moving_days - 1)
  after.moves[at] = Move { ..move, day: moving, last_day, is_sent: false, answer_by: none }
  for other in after.moves {
    from = after.vacant_from(other.home) else panic("an offered home is becoming vacant")
    if other.day < from + 7 * @world.homes[other.home].repaint_weeks { return false }
  }

  @moves = after.moves
  true
}

// Drops the home's offer, and then every offer for a home that nobody is leaving any more. Those
// who knew are owed a letter, apart from a household that refused.
fn Model.drop(edit self, place: Int, why: Str) {
  stood = copy @moves
  @moves.retain(move => move.home != place)
  for _ in 0..home_count {
    before = copy self
    @moves.retain(move => before.vacant_from(move.home) is not none)
  }

  for move in stood {
    ground = if move.home == place { why } else { "fell_through" }
    if not @moves.has(move) and (move.was_ever_sent or move.is_accepted) and ground != "refused" {
      @owed.push((@step, "{move.home} {move.household} {day(move.day)} {ground}"))
    }
  }
}

fn Model.is_held_back(self, move: Move) -> Bool {
  move.day < @today and not move.is_accepted or @is_beneath_overdue(move.home)
}

fn Model.count_due(self) -> Int {
  @owed.size + @moves.count(move => not move.is_sent and not @is_held_back(move))
}

fn Model.send(edit self) {
  before = copy self
  @owed.clear()
  for edit move in @moves {
    if move.is_sent or before.is_held_back(move) { continue }
    move.is_sent = true
    move.was_ever_sent = true
    if before.world.answer_weeks > 0 and not move.is_accepted {
      move.answer_by = min(before.today + 7 * before.world.answer_weeks, move.day)
    }
  }
}

fn Model.is_silent(self, move: Move) -> Bool {
  not move.is_accepted and move.answer_by is some(last) and @today > last
}

fn Model.is_beneath_silence(self, place: Int) -> Bool {
  above = @move_out_of(place) else return false
  @is_silent(above) or @is_beneath_silence(above.home)
}

fn Model.close_silent(edit self) {
  tops = @moves.filter(move => @is_silent(move) and not @is_beneath_silence(move.home))
  for move in tops.sorted_by(top => (top.day, top.home)) {
    @exclude(move.home, move.household)
    @drop(move.home, "no_answer")
  }
}

// Edits the row of the household that the home's latest decision was about, or else its tenant's.
fn Model.edit_row(edit self, place: Int, cells: RowEdit) {
  person = @moves.first_where(move => move.home == place)?.household
    else @excluded.last_where(excluded => excluded.home == place)?.household
    else @rows.find_where(row => row.lives_in == place)
    else place
  @edit_cells(person, cells)
  for move in copy @moves {
    if @is_newcomer(move.household, move.was) { @drop(move.home, "withdrawn") }
  }
}

// A name soon comes round again, as when an edit is undone.
fn Model.edit_cells(edit self, person: Int, cells: RowEdit) {
  if cells is :name | :both { @rows[person].name = (@rows[person].name + 1) % 3 }
  if cells is :since | :both { @rows[person].since += 1 }
  if cells is :apply_again(days) { @rows[person].since = @today - 1 + days }
}

// Edits the files as README.md says to. If the row has become a newcomer's, that's only a sign of
// the move once it's accepted and its day has come.
fn Model.finish(edit self, move: Move) {
  @listed[move.home] = none
  if @rows[move.household].lives_in is some(left) { @listed[left] = move.last_day + 1 }
  @rows[move.household].lives_in = move.home

  has_left = @is_newcomer(move.household, move.was)
  if has_left and not (move.is_accepted and move.day <= @today) {
    return @drop(move.home, "withdrawn")
  }

  @moves.retain(other => other.home != move.home)
  @excluded.retain(excluded => excluded.home != move.home)
  @finished.push(Finished { move, was: if has_left { move.was } else { @rows[move.household] } })
}

fn build_register(model: Model) -> Register {
  world = model.world
  priorities = [
    Priority { who: :group("urgent"), from_rooms: 2 },
    Priority { who: :tenants_of_the_estate },
    Priority { who: :tenants },
  ]

  move_in_days: List<time.Day> = if world.any_day { [] } else { [1] }
  var homes = List<Home>(), households = List<Household>()
  for place, traits in world.homes {
    homes.push(Home {
      ..home("{place}", 1 + traits.extra_rooms),
      estate_key: if traits.is_south { "syd" } else { "nord" },
      vacant_from: model.listed[place].map(from => day(from)),
      repaint_days: if traits.repaint_weeks == 1 { none } else { 7 * traits.repaint_weeks },
    })
  }

  for person, wants in reverse world.households {
    households.push(Household {
      ..household("{person}", "{day(model.rows[person].since)}"),
      name: "Name {model.rows[person].name}",
      lives_in: model.rows[person].lives_in.map(place => HomeId("{place}")),
      group_keys: if wants.is_urgent { ["urgent"] } else { [] },
      wishes: Wishes { min_rooms: if wants.is_choosy == 2 { 2 } else { none } },
    })
  }

  answer_days: AnswerDays? = if world.answer_weeks == 0 { none } else { 7 * world.answer_weeks }
  Register.new(
    Rules {
      repaint_days: 7,
      moving_days: model.moving_days,
      notice_days: 10,
      answer_days,
      move_in_days,
      priorities,
    },
    homes,
    households,
  )
}

fn restarted(edit model: Model, actual: Plan) -> Plan {
  today = model.today
  model.excluded.retain(excluded => today - excluded.made_on <= 365)
  saved = json.decode_saved<Records>(json.encode(actual.records()))
  Plan.restore(build_register(model), lapsing.lapse(saved, day(today)), day(today))
}

// Takes one step in both. Where the model says that it's impossible, the plan has to refuse it.
fn act(edit model: Model, edit actual: Plan, action: Action, place: Int) {
  (id, today) = (HomeId("{place}"), day(model.today))
  held = copy model.moves.first_where(move => move.home == place)
  match action {
    :offer | :pass_over => {
      if held is none
          and model.vacant_from(place) is some(from)
          and model.proposed(place) is some(person) {
        if action is :offer and model.is_beneath_overdue(place) {
          expect actual.offer(id, today) fails :beneath_overdue
        } else if action is :offer {
          model.offer(place, person, from)
          _ = actual.offer(id, today)
        } else {
          model.exclude(place, person)
          _ = actual.pass_over(id, "Why", today)
        }
      } else {
        expect actual.offer(id, today) fails _
        expect actual.pass_over(id, "Why", today) fails _
      }
    }
    :fill => for _ in 0..3 {
      for each_place in 0..home_count { act(edit model, edit actual, :offer, each_place) }
    }
    :refuse => if held is some(move) {
      model.exclude(place, move.household)
      model.drop(place, "refused")
      actual.refuse(id, today)
    }
    :withdraw => if held is not none {
      model.drop(place, "withdrawn")
      actual.withdraw(id, "Why", today)
    }
    :accept => for edit move in model.moves {
      if move.home == place and not move.is_accepted {
        move.is_accepted = true
        actual.accept(id, today)
      }
    }
    :put_off(days, to_next_month) => {
      at = model.moves.find_where(move => move.home == place) else return
      var moving = model.moves[at].day + days
      while to_next_month and day(moving).day != 1 { moving += 1 }
      if model.put_off(at, moving) {
        actual.put_off(id, day(moving), today)
      } else {
        expect actual.put_off(id, day(moving), today) fails _
      }
    }
    :reinstate => for person in 0..model.rows.size {
      before = copy model
      model.excluded.retain(excluded => not before.binds(excluded, place, person))
      if model.excluded.size < before.excluded.size {
        return actual.reinstate(id, HouseholdId("{person}"), today)
      }

      expect actual.reinstate(id, HouseholdId("{person}"), today) fails :not_excluded
    }
    :send => {
      sent = post.send(edit actual, outline.rows(actual), today)
      expect sent.size() == model.count_due()
      model.send()
      expect sent.held_back == model.moves.count(move => not move.is_sent)
    }
    :close_silent => {
      // It waits first, or few offers would be old enough.
      model.today += 3 * place
      model.close_silent()
      closing.close_unanswered(edit actual, day(model.today))
    }
    :edit_row(cells) => {
      model.edit_row(place, cells)
      actual = restarted(edit model, actual)
    }
    :change_moving_days(days) => {
      model.moving_days = days
      actual = restarted(edit model, actual)
    }
    :finish_move => if held is some(move) and model.listed[place] is not none {
      model.finish(move)
      actual = restarted(edit model, actual)
    }
    :finish_and_edit(cells, days) => if held is some(move) and model.listed[place] is not none {
      model.today = max(model.today, move.day - 1 + days)
      model.edit_cells(move.household, cells)
      act(edit model, edit actual, :finish_move, place)
    }
    :restart => {
      before = copy model.excluded
      restored = restarted(edit model, actual)
      expect restored.offers == actual.offers
        and restored.history[..actual.history.size] == actual.history
      expect restored.history.size - actual.history.size == before.size - model.excluded.size
      expect restored.exclusions.all(excluded => actual.exclusions.has(excluded))
      actual = restored
    }
    :wait => model.today += 9 * place
    :wait_a_year => {
      model.today += 363 + place
      act(edit model, edit actual, :restart, place)
    }
  }
}

fn expect_same_post(model: Model, actual: Plan) {
  expect post.count_due(actual, outline.rows(actual), day(model.today)) == model.count_due()
  for move in model.moves {
    not_sent: Mailing = if move.was_ever_sent { :outdated } else { :unsent }
    expect actual.offers.get(HomeId("{move.home}"))?.mailing
      == if move.is_sent { :sent(move.answer_by.map(last => day(last))) } else { not_sent }
  }

  // The oldest come first, and those of one step may be in any order.
  expect actual.withdrawals.size == model.owed.size
  var owed = List<(Int, Text)>()
  for at, letter in actual.withdrawals {
    offer = letter.offer
    owed.push((model.owed[at].0, "{offer.home} {offer.household} {offer.move_in} {letter.ground}"))
  }

  expect owed.sorted() == model.owed.sorted()
}

test "a plan agrees with the model" (world: World, steps: List<(Action, Slot)>) {
  var model = Model.new(world)
  var actual = Plan.new(build_register(model))
  for (action, place) in steps {
    model.step += 1
    act(edit model, edit actual, action, place)
    expect_same_post(model, actual)
    expect actual.offers.map((id, offer) => "{id} {offer.household} {offer.move_in}").sorted()
      == model.moves.map(move => "{move.home} {move.household} {day(move.day)}").sorted()
    for move in model.moves {
      is_tenant = model.rows[move.household].lives_in is not none
      expect actual.offers[HomeId("{move.home}")].frees?.vacant_from
        == if is_tenant { some(day(move.last_day + 1)) } else { none }
    }

    expect actual.exclusions.map(excluded => "{excluded.home} {excluded.household}")
      == model.excluded.map(excluded => "{excluded.home} {excluded.household}")
    for each_place in 0..home_count {
      expect actual.proposal(HomeId("{each_place}"))
        == model.proposed(each_place).map(person => HouseholdId("{person}"))
    }
  }
}
