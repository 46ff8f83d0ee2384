// Files and folders that change while the program is open.
import io
import server/scenarios {
  becomes_true, main_host, read_file, read_file_bytes, remove_file, write_file,
}
import ../main {
  change_day, decide_on_7_jan, holm, press, printed, quit, saved_counts, saved_records, screen,
  start, with_example,
}
import ../samples { example_applicants, example_homes, example_rules }

const records_changed = "offers.json has changed, so quit and start again."

test "an offers.json that's put back while the program is open isn't overwritten" with scenarios {
  with_example(() => {
    decide_on_7_jan("fyoy", "Recorded 5 letters as sent.")
    backup = read_file_bytes("a/offers.json") else panic("the offers have been saved")
    posted = printed()
    remove_file("a/offers.json")

    program = start("Proposed: Familien Holm")
    write_file("a/offers.json", backup)
    press(program, "/S-01\r\r", records_changed)
    expect screen(program).contains("Proposed: Inger Mortensen")
    press(program, "P", "Couldn't write the letters: {records_changed}")
    quit(program)

    expect read_file_bytes("a/offers.json") == backup and printed() == posted
    expect screen(start("0 letters due")).count("answer by 14 Jan 2027") == 5
  })
}

test "an offers.json that's simply gone is written again" with scenarios {
  with_example(() => {
    program = start("Birkevej 12")
    press(program, "\r", "Offered: Familien Holm")
    remove_file("a/offers.json")
    press(program, "\r", "Offered: Familien Nguyen")
    expect saved_counts() == (2, 0)
  })
}

// Puts a copy in the folder's place, which the lock on the original doesn't cover.
fn replace_folder() {
  main_host().run_function(() => {
    io.rename("a", "old")
    io.make_folders("a")
    for name in io.list_names("old") { io.copy_file("old/{name}", "a/{name}") }
  })
}

test "what was decided in a copy that replaced the folder isn't overwritten" with scenarios {
  with_example(() => {
    first = start("Birkevej 12")
    replace_folder()
    second = start("Birkevej 12")
    press(second, "/S-01\r\roy", "Recorded 1 letter as sent.")
    quit(second)

    press(first, "\r", records_changed)
    quit(first)

    third = start("Offered: Inger Mortensen")
    expect screen(third).contains("Proposed: Familien Holm") and saved_records().history.size == 2
    press(third, "h", "S-01 · Inger Mortensen · offer sent")
  })
}

test "of two administrators who save together in a replaced folder, neither loses a decision"
    with scenarios {
  with_example(() => {
    first = start("Birkevej 12")
    replace_folder()
    second = start("Birkevej 12")
    press(second, "/S-01\r", "Queue for S-01")
    both = [first, second]
    simulate(only: [], () => {
      for program in both { program.type_text("\r") }
      expect becomes_true(1m, () => {
        both.count(program => screen(program).contains("Offered:")) == 1
          and both.count(program => screen(program).contains(records_changed)) == 1
      })
    })

    shown = if screen(first).contains("Offered:") { "B-04" } else { "S-01" }
    expect saved_records().offers.map(offer => Text(offer.home)) == [shown]
  })
}

const homes_changed = "homes.csv has changed, so quit and start again."

fn delay_b04() {
  write_file("a/homes.csv", example_homes.replace("2027-03-01", "2027-09-01"))
}

test "a home whose date was changed after the start isn't offered for the old one" with scenarios {
  with_example(() => {
    change_day("2027-01-07")
    program = start("Birkevej 12")
    delay_b04()
    press(program, "\r", homes_changed)
    press(program, "P", "Couldn't write the letters: {homes_changed}")
    expect read_file("a/offers.json") is none and read_file("a/letters.txt") is none

    press(program, "\x1b[B", "Queue for S-01")
    press(program, "\x1b[A\t", "tab outline")
    press(program, "\th", "Nothing has been decided yet.")
    press(program, "h", "enter offer")
    if each(true, false) {
      quit(program)
      quit(start("Proposed: Familien Holm · could move 15 Sep 2027"))
    } else {
      write_file("a/homes.csv", example_homes)
      press(program, "\r", "Offered B-04 to Familien Holm, to move in on 15 Mar 2027.")
    }
  })
}

test "whichever of the three files is edited or moved away, it's named" with scenarios {
  with_example(() => {
    (name, edited) = each(
      ("homes.csv", example_homes.replace("11200", "11300")),
      ("applicants.csv", example_applicants.replace("{holm}\n", "")),
      ("rules.txt", example_rules.replace("notice days: 21", "notice days: 90")),
    )

    program = start("Birkevej 12")
    is_moved = each(false, true)
    if is_moved { remove_file("a/{name}") } else { write_file("a/{name}", edited) }
    what = if is_moved { "can't be read" } else { "has changed" }
    press(program, "\r", "{name} {what}, so quit and start again.")
    press(program, "P", "Couldn't write the letters: {name} {what}")
    quit(program)
    expect read_file("a/offers.json") is none and read_file("a/letters.txt") is none
  })
}

test "after an edit, written letters can be recorded, but not what a start has listed"
    with scenarios {
  with_example(() => {
    change_day("2027-01-07")
    first = start("Birkevej 12")
    press(first, "\ro", "been posted?")
    delay_b04()
    press(first, "y", "Recorded 1 letter as sent.")
    press(first, "\r", homes_changed)
    quit(first)
    saved = read_file("a/offers.json")

    second = start("B-04 · Familien Holm · offer withdrawn")
    write_file("a/homes.csv", example_homes)
    press(second, "y", homes_changed)
    quit(second)
    expect read_file("a/offers.json") == saved
    quit(start("Offered: Familien Holm · moves 15 Mar 2027 · answer by 14 Jan 2027"))
  })
}
