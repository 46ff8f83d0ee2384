// Files that change while the program is open.
import io
import system { FakeDisk }
import ../records { Records }
import ../samples { Files, date, example_homes, example_rules }
import ./desk { Desk, contents, saved_records, squeezed, up, write_files }

with Fs, Disk, FileInfo, FileControl = FakeDisk.new()

// B-04 has a pass-over, and an offer that has had no answer. The home beneath it is selected.
fn busy_desk() -> Desk {
  var desk = Desk.start()
  _ = desk.press("sIn arrears\r\roy")
  desk.today = date("2027-01-15")
  desk
}

// All that a decision or a print can change.
data Written { shown: Records, saved: List<u8>?, letters: List<u8>? }

fn Desk.written(self) -> Written {
  Written {
    shown: @app.plan.records(),
    saved: contents("offers.json"),
    letters: contents("letters.txt"),
  }
}

// A way to write something at a busy desk: the keys that lead up to it, and the one that does it.
data Write { opening: Text = "", key: Text, records_post: Bool = false }

const writes: List<Write> = [
  Write { key: "\r" },
  Write { opening: "f", key: "y" },
  Write { opening: "sAbroad", key: "\r" },
  Write { opening: "{up}a", key: "y" },
  Write { opening: "{up}r", key: "y" },
  Write { opening: "{up}wWater damage", key: "\r" },
  Write { opening: "{up}d2027-04-01", key: "\r" },
  Write { opening: "x", key: "y" },
  Write { opening: "{up}\t{up}", key: "u" },
  Write { opening: "\ro", key: "y", records_post: true },
  Write { opening: "\r", key: "o" },
  Write { opening: "\r", key: "p" },
  Write { opening: "\r", key: "P" },
]

const no_decisions = `{"offers":[],"exclusions":[],"history":[]}`

test "no key writes anything while a file has changed, and each does once it's put back" {
  var desk = busy_desk()
  Write { opening, key, records_post } = writes[each(0..writes.size)]
  _ = desk.press(opening)
  name = each("offers.json", "rules.txt", "homes.csv", "applicants.csv")
  original = copy Fs.files[name]
  Fs.write_file(name, each(no_decisions, "", original.utf8_lossy().replace("1", "2")))

  before = desk.written()
  if records_post and name != "offers.json" {
    // Those letters may be in the post.
    expect desk.press(key).contains("Recorded 1 letter as sent.")
      and desk.written().letters == before.letters
    return
  }

  expect desk.press(key).contains("{name} has changed, so quit and start again.")
  expect desk.written() == before

  Fs.write_file(name, original)
  before_retry = desk.written()
  expect not desk.press(key).contains("start again") and desk.written() != before_retry
}

test "f still previews after an edit, and its question stays open until the edit is undone" {
  var desk = Desk.start(size: (100, 40))
  write_files(Files { rules: example_rules + "# A note\n" })
  preview = desk.press("f")
  for home in ["B-04", "B-03", "S-02", "M-01", "M-02"] { expect preview.contains("{home} to ") }

  refused = desk.press("y")
  expect refused.contains("Couldn't save: rules.txt has changed, so quit and start again.")
  expect refused.contains("Make these offers?")

  write_files(Files {})
  expect desk.press("y").contains("Made 5 offers.")
}

test "if several files have changed, each is named" {
  var desk = busy_desk()
  Fs.write_file("offers.json", no_decisions)
  io.remove("rules.txt")
  expect squeezed(desk.press(each("\r", "P")))
    .contains("offers.json has changed and rules.txt can't be read, so quit and start again.")
}

test "after midnight and an edit, y neither writes the letters afresh nor records the old ones" {
  var desk = busy_desk()
  _ = desk.press("\ro")
  before = desk.written()
  desk.today = date("2027-01-16")
  Fs.write_file("homes.csv", example_homes.replace("7600", "7700"))
  expect desk.press("y").contains("homes.csv has changed") and desk.written() == before
}

test "an offers.json that can't be read isn't written over" {
  var desk = busy_desk()
  before = desk.written()
  Fs.denied.push("offers.json")
  expect desk.press(each("\r", "P")).contains("offers.json can't be read, so quit and start again.")
  expect desk.written() == before
}

test "a save that fails, even after it has replaced the file, isn't taken for a change" {
  var desk = busy_desk()
  good_syncs = each(0, 1)
  Fs.syncs_before_failure = good_syncs
  expect desk.press("\r").contains("Couldn't save, so try again")
  expect (desk.app.plan.offers.size, saved_records().offers.size) == (1, 1 + good_syncs)

  Fs.syncs_before_failure = none
  expect desk.press("sAbroad\r").contains("Passed over Mette og Jonas Krogh.")
  expect saved_records() == desk.app.plan.records()
}

// What the administrator does next, at the desk or behind its back. Each number chooses one.
type Step =
  | any_event(u8)
  | write(u8)
  | put_back_records(u8)
  | remove_records
  | edit_source(u8, added: List<u8>)
  | remove_source(u8)
  | put_back_sources

const sources = Files {}.by_name()

// Returns false for a step that's taken at the desk.
fn change_files(step: Step, backups: [List<u8>]) -> Bool {
  match step {
    :any_event(_) | :write(_) => return false
    :put_back_records(choice) => Fs.write_file("offers.json", backups[choice % backups.size])
    :remove_records => io.remove("offers.json")
    :edit_source(choice, added) => {
      (name, text) = sources[choice % sources.size]
      Fs.write_file(name, concat([text, added]))
    }
    :remove_source(choice) => io.remove("./{sources[choice % sources.size].0}")
    :put_back_sources => write_files(Files {})
  }

  true
}

test "whatever is pressed, edited or put back, nothing is written from files that have changed" (
  steps: List<Step>,
) {
  run_as_written()  // A save that fails has its own test.
  var desk = busy_desk()
  var last_saved = copy Fs.files["offers.json"]
  var backups: List<List<u8>> = [copy no_decisions.bytes, last_saved]
  for step in steps {
    if change_files(step, backups) { continue }
    before = desk.written()
    is_unread = contents("offers.json") is some(there) and there != last_saved
    is_edited = sources.any(((name, text)) => contents(name) != text.bytes)
    was_posting = desk.app.dialog is some(:post(_))
    if step is :write(choice) {
      write = writes[choice % writes.size]
      _ = desk.press(write.opening + write.key)
    } else if step is :any_event(choice) {
      events = desk.session.active_events().filter(event => event != :key(:char('q'), :plain))
      if not events.is_empty() { desk.session.send_event(events[choice % events.size]) }
      _ = desk.press("")
    }

    if is_unread or is_edited and not was_posting {
      expect desk.written() == before
    } else if is_edited {
      expect desk.written().letters == before.letters
      expect desk.app.plan.history[before.shown.history.size..].all(
        entry => entry.event is :offer_sent(_) | :withdrawal_sent
      )
    }

    if desk.app.plan.records() != before.shown {
      last_saved = copy Fs.files["offers.json"]
      backups.push(last_saved)
    }
  }
}
