import ./register { HomeId, Wishes }
import ./rules { Rules }
import ./samples { example, home, household, usual_rules }

fn example_queue(home_id: Str) -> List<Text> {
  register = example()
  queue(register, register.homes[HomeId(home_id)]).map(id => Text(id))
}

// The home has 3 rooms and stairs, is in the estate Nord, and costs 5,000.
fn suits(wishes: Wishes, people: Int = 1) -> Bool {
  register = Register.new(Rules { ..usual_rules(), people_per_room: 2 }, [], [])
  is_eligible(register, home("A", 3), Household { ..household("1", "2020-01-01"), wishes, people })
}

test "each wish is met up to its limit, and not beyond" {
  expect suits(Wishes { min_rooms: 3, max_rooms: 3, max_rent: 5000, estate_keys: ["syd", "nord"] })
  expect not suits(Wishes { min_rooms: 4 }) and not suits(Wishes { max_rooms: 2 })
  expect not suits(Wishes { max_rent: 4999 }) and not suits(Wishes { estate_keys: ["syd"] })
  expect not suits(Wishes { needs_step_free: true })
}

test "a home isn't overcrowded" {
  expect suits(Wishes {}, people: 6) and not suits(Wishes {}, people: 7)
}

test "a priority beats seniority, and seniority decides within one" {
  // All three have children, so it doesn't matter that the second isn't a tenant.
  expect example_queue("B-03") == ["107", "111", "102"]

  // With three rooms children don't count: the estate's tenant, another tenant, and then outsiders.
  expect example_queue("B-02") == ["108", "103", "109", "111"]
  expect example_queue("M-02") == ["110", "105", "112"]
}

test "a tie goes to the lower id, whatever the order of the rows" {
  var tied = ["10", "9", "11"].map(id => household(id, "2020-01-01"))
  if each(false, true) { tied.reverse() }
  register = Register.new(usual_rules(), [], tied)
  expect queue(register, home("A", 1)).map(id => Text(id)) == ["9", "10", "11"]
  expect first_in_line(register, home("A", 1), Set()) == HouseholdId("9")
}

test "a letter in an id counts as one however it's encoded, and equal lengths go by code" {
  // Some programs write Å as an A and a combining ring.
  in_order = ["A\u{30a}9", "Z9", "Å9", "Æ9", "Ø9", "€9", "B10"]
  register =
    Register.new(usual_rules(), [], in_order.reversed().map(id => household(id, "2020-01-01")))
  expect queue(register, home("A", 1)).map(id => Text(id)) == in_order.map(id => Text(id))

  ahead = each(0..in_order.size)
  unavailable = Set.of(in_order[..ahead].map(id => HouseholdId(id)))
  expect first_in_line(register, home("A", 1), unavailable) == HouseholdId(in_order[ahead])
}

test "the first in line is the first in the queue who is available" {
  register = example()
  for _, vacant in register.homes {
    var unavailable = Set<HouseholdId>()
    for id in queue(register, vacant) {
      expect first_in_line(register, vacant, unavailable) == id
      unavailable.add(id)
    }

    expect first_in_line(register, vacant, unavailable) is none
  }
}
