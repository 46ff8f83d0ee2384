// The offers as letters. None of them names another household.
import printf
import ./dates
import ./records { Offer }
import ./register { Register }

// A form feed puts each letter on a page of its own.
pub fn pages(register: Register, offers: [Offer]) -> Text {
  offers.map(offer => letter(register, offer)).join("\x0c")
}

fn letter(register: Register, offer: Offer) -> Text {
  home = register.homes[offer.home]
  household = register.households[offer.household]
  var lines: List<Text> = ["{household.name} (applicant {household.id})"]
  if offer.frees is some(freed) { lines.push(register.homes[freed.home].address) }

  draft = if offer.mailing is :unsent { "DRAFT " } else { "" }
  lines.append([
    "",
    "{draft}OFFER OF A HOME, made on {dates.short(offer.made_on)}",
    "",
    "  Home:         {home.address}, {home.estate} ({home.id})",
    "  Rooms:        {home.rooms}",
    "  Rent:         {home.rent.with_commas()} kr a month",
    "  Moving date:  {dates.short(offer.move_in)}",
    "",
  ])

  if offer.frees is some(freed) {
    last_day = freed.vacant_from.plus_days(-1) else panic("it's after the moving date")
    lines.append(["Your last day in your present home will be {dates.short(last_day)}.", ""])
  }

  if home.vacant_from is none {
    lines.append([
      "This offer depends on the present tenant's own move. If that falls",
      "through, we will withdraw the offer, and you will keep your seniority.",
      "",
    ])
  }

  lines.push(
    if offer.is_accepted {
      "You have accepted this offer."
    } else if offer.awaited_by() is some(date) {
      "Please answer by {dates.short(date)}, and tell us whether you accept."
    } else {
      "Please tell us whether you accept."
    }
  )

  // A cell in a spreadsheet may hold line breaks, or codes that a printer would obey.
  lines
    .map(line => printf.replace_control_chars(line.replace("\r", "").replace("\n", " ")) + "\n")
    .join("")
}
