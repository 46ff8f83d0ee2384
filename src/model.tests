// Compares a Plan with a slow, plain model of the spec, in small associations where households
// compete for the same homes and often tie. The model calls nothing of the program's.
import json
import time { Date }
import ./plan { Plan }
import ./records { Records }
import ./register { Home, HomeId, Household, HouseholdId, Register, Wishes }
import ./rules { Priority, Rules }
import ./samples { date, home, household }

const home_count = 6
const start = date("2027-01-07")

type Slot = Int where 0 <= it < home_count
type Few = Int where 0 <= it <= 2
type Action = offer | fill | pass_over | refuse | withdraw | accept | reinstate | wait | restart

// Homes 0 and 1 are vacant. Households 2 to 5 live in the homes with their numbers, and the others
// are from outside.
data World { homes: [HomeTraits; home_count], households: [HouseholdTraits; 8], any_day: Bool }
data HomeTraits { extra_rooms: Few, is_south: Bool, repaint_weeks: Few, vacant_in_months: Few }
data HouseholdTraits { years: Few, is_urgent: Bool, is_choosy: Few }
data Move { home: Int, household: Int, day: Int, is_accepted: Bool = false }

data Model { world: World, today: Int = 0, moves: List<Move> = [], excluded: List<(Int, Int)> = [] }

fn day(number: Int) -> Date {
  start.plus_days(number) else panic("a test doesn't last that long")
}

fn is_tenant(person: Int) -> Bool { 2 <= person < home_count }

fn Model.vacant_from(self, place: Int) -> Int? {
  if place < 2 { return 30 * @world.homes[place].vacant_in_months - 30 }
  @moves.first_where(move => move.household == place).map(move => move.day + 3)
}

// Says whether the tenant's move, or one that it needs, was due before today and has no answer.
fn Model.is_held_up(self, place: Int) -> Bool {
  above = @moves.first_where(move => move.household == place and is_tenant(place)) else return false
  above.day < @today and not above.is_accepted or @is_held_up(above.home)
}

fn Model.proposed(self, place: Int) -> Int? {
  traits = @world.homes[place]
  var line = List<(Bool, Bool, Bool, Int, Int)>()
  for person, wants in @world.households {
    if @moves.any(move => move.household == person) or @excluded.has((place, person)) { continue }
    if wants.is_choosy == 2 and traits.extra_rooms == 0 { continue }

    is_urgent = wants.is_urgent and traits.extra_rooms > 0
    is_neighbor = is_tenant(person) and @world.homes[person].is_south == traits.is_south
    is_later = not is_urgent and not is_neighbor
    line.push((not is_urgent, is_later, is_later and not is_tenant(person), -wants.years, person))
  }

  line.min().map(first => first.4)
}

fn Model.offer(edit self, place: Int, person: Int, vacant_from: Int) {
  var moving = @today + 10
  while moving < vacant_from + 7 * @world.homes[place].repaint_weeks
      or not (@world.any_day or day(moving).day == 1) {
    moving += 1
  }

  @moves.push(Move { home: place, household: person, day: moving })
}

// Drops the home's offer, and then every offer for a home that nobody is leaving any more.
fn Model.drop(edit self, place: Int) {
  @moves.retain(move => move.home != place)
  for _ in 0..home_count {
    before = copy self
    @moves.retain(move => before.vacant_from(move.home) is not none)
  }
}

fn build_register(world: World) -> Register {
  priorities = [
    Priority { who: :group("urgent"), from_rooms: 2 },
    Priority { who: :tenants_of_the_estate },
    Priority { who: :tenants },
  ]

  move_in_days: List<time.Day> = if world.any_day { [] } else { [1] }
  var homes = List<Home>(), households = List<Household>()
  for place, traits in world.homes {
    homes.push(Home {
      ..home("{place}", 1 + traits.extra_rooms),
      estate_key: if traits.is_south { "syd" } else { "nord" },
      vacant_from: if place < 2 { day(30 * traits.vacant_in_months - 30) } else { none },
      repaint_days: if traits.repaint_weeks == 1 { none } else { 7 * traits.repaint_weeks },
    })
  }

  for person, wants in reverse world.households {
    households.push(Household {
      ..household("{person}", "{2020 - wants.years}-01-01"),
      lives_in: if is_tenant(person) { HomeId("{person}") } else { none },
      group_keys: if wants.is_urgent { ["urgent"] } else { [] },
      wishes: Wishes { min_rooms: if wants.is_choosy == 2 { 2 } else { none } },
    })
  }

  Register.new(
    Rules { repaint_days: 7, moving_days: 3, notice_days: 10, move_in_days, priorities },
    homes,
    households,
  )
}

// Takes one step in both. Where the model says that it's impossible, the plan has to refuse it.
fn act(edit model: Model, edit actual: Plan, action: Action, place: Int) {
  (id, today) = (HomeId("{place}"), day(model.today))
  held = copy model.moves.first_where(move => move.home == place)
  match action {
    :offer | :pass_over => {
      if held is none
          and model.vacant_from(place) is some(from)
          and model.proposed(place) is some(person) {
        if action is :offer and model.is_held_up(place) {
          expect actual.offer(id, today) fails :missed_move
        } else if action is :offer {
          model.offer(place, person, from)
          _ = actual.offer(id, today)
        } else {
          model.excluded.push((place, person))
          _ = actual.pass_over(id, "Why", today)
        }
      } else {
        expect actual.offer(id, today) fails _
        expect actual.pass_over(id, "Why", today) fails _
      }
    }
    :fill => for _ in 0..3 {
      for each_place in 0..home_count { act(edit model, edit actual, :offer, each_place) }
    }
    :refuse => if held is some(move) {
      model.excluded.push((place, move.household))
      model.drop(place)
      actual.refuse(id, today)
    }
    :withdraw => if held is not none {
      model.drop(place)
      actual.withdraw(id, "Why", today)
    }
    :accept => for edit move in model.moves {
      if move.home == place and not move.is_accepted {
        move.is_accepted = true
        actual.accept(id, today)
      }
    }
    :reinstate => if model.excluded.find_where(pair => pair.0 == place) is some(index) {
      actual.reinstate(id, HouseholdId("{model.excluded.remove(index).1}"), today)
    }
    :restart => {
      saved = json.decode_saved<Records>(json.encode(actual.records()))
      restored = Plan.restore(build_register(model.world), saved, today)
      expect restored.offers == actual.offers and restored.history == actual.history
      expect restored.exclusions == actual.exclusions
      actual = restored
    }
    :wait => model.today += 9 * place
  }
}

test "a plan agrees with the model" (world: World, steps: List<(Action, Slot)>) {
  var model = Model { world }, actual = Plan.new(build_register(world))
  for (action, place) in steps {
    act(edit model, edit actual, action, place)
    expect actual.offers.map((id, offer) => "{id} {offer.household} {offer.move_in}").sorted()
      == model.moves.map(move => "{move.home} {move.household} {day(move.day)}").sorted()
  }
}
