// The association's own rules, and how they're read from rules.txt.
import time
import unicode
import ./mistake { Mistake }

pub type Count = Int where it >= 1, "must be at least 1"
pub type Days = Int where it >= 0, "can't be negative"
pub type AnswerDays = Int where 1 <= it <= 365

// A group's name is kept as its `unicode.name_key`.
pub type Who = group(Text) | tenants_of_the_estate | tenants

// These people go first for a home that has at least `from_rooms` rooms.
pub data Priority { who: Who, from_rooms: Count = 1 }

pub data Rules {
  repaint_days: Days,
  // How long a tenant who moves has both homes.
  moving_days: Count,
  // The least time from an offer to its moving date.
  notice_days: Days,
  // How long a household has to answer, from the day that its offer is sent.
  answer_days: AnswerDays? = none,
  // The days of the month on which a lease may begin. If this is empty, any day will do.
  move_in_days: List<time.Day> = [],
  people_per_room: Count? = none,
  // The highest comes first.
  priorities: List<Priority> = [],
}

pub fn Rules.begins_leases_on(self, day: time.Day) -> Bool {
  @move_in_days.is_empty() or @move_in_days.has(day)
}

pub fn Rules.group_keys(self) -> List<Text> {
  @priorities.filter_map(priority => if priority.who is :group(key) { key } else { none })
}

// The settings that have been read so far.
data Draft {
  repaint_days: Days? = none,
  moving_days: Count? = none,
  notice_days: Days? = none,
  answer_days: AnswerDays? = none,
  move_in_days: List<time.Day> = [],
  people_per_room: Count? = none,
  priorities: List<Priority> = [],
}

pub fn parse(text: Str) -> Rules {
  var draft = Draft {}, seen = Set<Text>()
  for index, line in text.trim_prefix("\u{feff}").lines() {
    if line.is_blank() or line.trim().starts_with("#") { continue }
    draft.read_line(unicode.name_key(line), edit seen) catch e { fail e.on_line(index + 1) }
  }

  Rules {
    repaint_days: draft.repaint_days else fail missing("repaint days"),
    moving_days: draft.moving_days else fail missing("moving days"),
    notice_days: draft.notice_days else fail missing("notice days"),
    answer_days: draft.answer_days,
    move_in_days: draft.move_in_days,
    people_per_room: draft.people_per_room,
    priorities: draft.priorities,
  }
}

fn Draft.read_line(edit self, line: Str, edit seen: Set<Text>) {
  (before, some(after)) = line.cut(':') else fail Mistake { message: "expected \"name: value\"" }
  (name, value) = (before.trim(), after.trim())
  if name != "priority" and not seen.add(name) { fail Mistake { message: "{name} is set twice" } }

  match name {
    "repaint days" => @repaint_days = parse_days(value)
    "moving days" => @moving_days = parse_count(value)
    "notice days" => @notice_days = parse_days(value)
    "answer days" => @answer_days = parse_answer_days(value)
    "move in on" => for day in value.split(',') { @move_in_days.push(parse_day_of_month(day)) }
    "people per room" => @people_per_room = parse_count(value)
    "priority" => @priorities.push(parse_priority(value))
    else => fail Mistake { message: "there's no rule called \"{name}\"" }
  }
}

// Reads a value such as "group children, from 4 rooms".
fn parse_priority(value: Str) -> Priority {
  (before, after) = value.cut(',')
  who: Who = match before.trim() {
    "tenants" => :tenants
    "tenants of the estate" => :tenants_of_the_estate
    other => :group(
      other.strip_prefix("group ")?.trim()
        else fail expected("\"tenants\", \"tenants of the estate\" or \"group NAME\"")
    )
  }

  if who is :group(name)
      and unicode.words(name) is [.., "from", count, "rooms"]
      and count.to_int() is not none {
    fail expected("a comma before \"from {count} rooms\"")
  }

  condition = after else return Priority { who }
  ["from", rooms, "rooms"] = condition.words().list() else fail expected("\"from N rooms\"")
  Priority { who, from_rooms: parse_count(rooms) }
}

fn parse_days(value: Str) -> Days {
  if value.to_int() is some(number) and Days.of(number) is some(days) { return days }
  fail expected("a number of days")
}

fn parse_count(value: Str) -> Count {
  if value.to_int() is some(number) and Count.of(number) is some(count) { return count }
  fail expected("a number from 1 up")
}

fn parse_answer_days(value: Str) -> AnswerDays {
  if value.to_int() is some(number) and AnswerDays.of(number) is some(days) { return days }
  fail expected("a number of days from 1 to 365")
}

fn parse_day_of_month(value: Str) -> time.Day {
  if value.trim().to_int() is some(number) and time.Day.of(number) is some(day) { return day }
  fail expected("days of the month, such as \"1, 15\"")
}

fn expected(what: Str) -> Mistake { Mistake { message: "expected {what}" } }

fn missing(name: Str) -> Mistake { Mistake { message: "there's no line for \"{name}\"" } }
