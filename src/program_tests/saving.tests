// Decisions outlast kills and power cuts, and a second administrator is kept out.
import server/scenarios { becomes_true, power_loss, read_file, start_command }
import ../main { kill, press, quit, saved_counts, screen, start, type_and_kill, with_example }
import ../samples { example_applicants, example_homes, example_rules }

test "every decision is still there after a kill" with scenarios {
  with_example(() => {
    first = start("Birkevej 12")
    press(first, "sIn arrears\r\r\r\x1b[Ary", "Proposed: Karim Haddad")
    kill(first)

    second = start("Offered: Familien Nguyen")
    expect screen(second).contains("Proposed: Karim Haddad")
    press(second, "h", "passed over (In arrears)")
  })
}

test "whatever fails, an offer that was shown is kept" with scenarios {
  with_example(() => {
    was_shown = simulate(() => type_and_kill([("\r", "Offered: Familien Holm")])) == 1
    power_loss()
    quit(start(if was_shown { "Offered: Familien Holm" } else { "Familien Holm" }))
  })
}

// Each key's notice, and the offers and exclusions that there are once it has been shown.
const decisions: List<(Text, Text, (Int, Int))> = [
  ("sIn arrears\r", "Passed over Familien Holm", (0, 1)),
  ("fy", "Made 4 offers", (4, 1)),
  ("\x1b[Hry", "Recorded the refusal", (0, 2)),
]

fn decide_until_failure() -> Size {
  type_and_kill(decisions.map(((keys, notice, _)) => (keys, notice)))
}

test "a power cut loses none of several decisions" with scenarios {
  with_example(() => {
    expect decide_until_failure() == decisions.size
    power_loss()
    expect saved_counts() == (0, 2)
  })
}

test "whatever fails, each decision that was shown is kept, and none is kept in part"
    with scenarios {
  with_example(() => {
    shown = simulate(() => decide_until_failure())
    power_loss()

    // The decision that was under way may have been saved too.
    states = [(0, 0)] + decisions.map(decision => decision.2)
    expect states[shown..].first_items(2).has(saved_counts())
    quit(start("Vacancy chains"))
  })
}

test "a second administrator is kept out until the first has quit" with scenarios {
  with_example(() => {
    first = start("Birkevej 12")
    second = start("someone else has this folder open")
    expect second.wait_for_exit(5s) == 1

    press(first, "\r", "Offered: Familien Holm")
    quit(first)
    quit(start("Offered: Familien Holm"))
  })
}

test "of two administrators who start together, just one gets in" with scenarios {
  with_example(() => {
    simulate(only: [], () => {
      both = [start_command("a", has_terminal: true), start_command("a", has_terminal: true)]
      for program in both { program.type_text("\r") }

      // The simulator resumes tasks late, which can add up to several seconds before a first frame.
      expect becomes_true(1m, () => {
        both.count(program => screen(program).contains("Offered: Familien Holm")) == 1
          and both.count(program => screen(program).contains("someone else has this folder")) == 1
      })
    })
  })
}

test "deciding and printing leave the association's own files alone" with scenarios {
  with_example(() => {
    program = start("Birkevej 12")
    press(program, "fyP", "Wrote 5 letters")
    quit(program)
    expect read_file("a/homes.csv") == example_homes and read_file("a/rules.txt") == example_rules
    expect read_file("a/applicants.csv") == example_applicants
  })
}
