// Lays a plan out as rows: each listed vacancy, followed by the homes that open beneath it.
import time { Date }
import unicode
import ./plan { Plan }
import ./records { Offer }
import ./register { HomeId, Register }

pub data Row {
  home: HomeId,
  // The number of moves above this one in its chain.
  depth: Size,
  // This is none if it's after the calendar's end.
  ready: Date?,
  offer: Offer?,
}

pub fn search_key(register: Register, row: Row) -> Text {
  applicant = if row.offer?.household is some(id) { "{id} {register.name_of(id)}" } else { "" }
  unicode.name_key("{row.home} {register.homes[row.home].address} {applicant}")
}

// The chain whose home was vacated first comes first.
pub fn rows(plan: Plan) -> List<Row> {
  claim every row in result { row.offer == plan.offers.get(row.home) }

  tops = plan.register.homes.filter_map((id, home) => home.vacant_from.map(date => (date, id)))
  tops.sorted().flat_map(((_, top)) => chain_rows(plan, top))
}

fn chain_rows(plan: Plan, top: HomeId) -> List<Row> {
  claim every row in result { row.offer == plan.offers.get(row.home) }

  var found = List<Row>(), next: HomeId? = top
  while next is some(home) {
    row = Row {
      home,
      depth: found.size,
      ready: ready_date(plan, home),
      offer: plan.offers.get(home),
    }

    next = row.offer?.frees?.home
    found.push(row)
  }

  found
}

fn ready_date(plan: Plan, home: HomeId) -> Date? {
  plan.ready_date(home) catch e {
    if e is not :no_date { panic("a home in the outline is open") }
    none
  }
}
