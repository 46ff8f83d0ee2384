// The offers and withdrawals as letters. None of them names another household.
import printf
import ./dates
import ./records { Ground, Offer, Withdrawal }
import ./register { Home, Register }

// A form feed puts each letter on a page of its own. The withdrawals come first.
pub fn pages(register: Register, offers: [Offer], withdrawals: [Withdrawal] = []) -> Text {
  first = withdrawals.map(withdrawal => withdrawal_letter(register, withdrawal))
  (first + offers.map(offer => offer_letter(register, offer))).join("\x0c")
}

fn offer_letter(register: Register, offer: Offer) -> Text {
  home = register.homes[offer.home]
  household = register.households[offer.household]
  var lines: List<Text> = ["{household.name} (applicant {household.id})"]
  if offer.frees is some(freed) { lines.push(register.homes[freed.home].address) }

  draft = if offer.mailing is :sent(_) { "" } else { "DRAFT " }
  lines.append([
    "",
    "{draft}OFFER OF A HOME, made on {dates.short(offer.made_on)}",
    "",
    "  Home:         {describe_home(home)}",
    "  Rooms:        {home.rooms}",
    "  Rent:         {home.rent.with_commas()} kr a month",
    "  Moving date:  {dates.short(offer.move_in)}",
    "",
  ])

  if offer.frees is some(freed) {
    last_day = freed.vacant_from.plus_days(-1) else panic("it's after the moving date")
    lines.append(["Your last day in your present home will be {dates.short(last_day)}.", ""])
  }

  if home.vacant_from is none {
    lines.append([
      "This offer depends on the present tenant's own move. If that falls",
      "through, we will withdraw the offer, and you will keep your seniority.",
      "",
    ])
  }

  lines.push(
    if offer.is_accepted {
      "You have accepted this offer."
    } else if offer.awaited_by() is some(date) {
      "Please answer by {dates.short(date)}, and tell us whether you accept."
    } else {
      "Please tell us whether you accept."
    }
  )

  page(lines)
}

table explanation(ground: Ground) -> Str {
  :withdrawn    => "We have withdrawn this offer."
  :fell_through => "This offer has ended, because a move that it depended on fell through."
  :no_answer    => "We have closed this offer, because no answer came."
}

// The household and the homes may have been taken out of the association's files since the offer.
fn withdrawal_letter(register: Register, withdrawal: Withdrawal) -> Text {
  offer = withdrawal.offer
  id = offer.household
  is_listed = register.still_lists(id, withdrawal.identity)
  name = register.latest_identity(id, withdrawal.identity)?.name
  var lines: List<Text> = [
    if name is some(known) { "{known} (applicant {id})" } else { "Applicant {id}" },
  ]
  lives_in = if is_listed { register.households[id].lives_in } else { offer.frees?.home }
  if lives_in is some(own) and register.homes.get(own) is some(present) {
    lines.push(present.address)
  }

  home = register.homes.get(offer.home).map(found => describe_home(found)) else Text(offer.home)
  lines.append([
    "",
    "WITHDRAWAL OF OUR OFFER of {dates.short(offer.made_on)}",
    "",
    "  Home:                  {home}",
    "  Canceled moving date:  {dates.short(offer.move_in)}",
    "",
    explanation(withdrawal.ground),
  ])

  // The same post may bring them a new offer of the same home.
  if is_listed {
    lines.append(["", "You keep your seniority, and this doesn't affect any later offer."])
  }

  page(lines)
}

fn describe_home(home: Home) -> Text { "{home.address}, {home.estate} ({home.id})" }

// A cell in a spreadsheet may hold line breaks, or codes that a printer would obey.
fn page(lines: [Text]) -> Text {
  lines
    .map(line => printf.replace_control_chars(line.replace("\r", "").replace("\n", " ")) + "\n")
    .join("")
}
