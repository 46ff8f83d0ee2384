// Starting and quitting, and the mistakes that stop a start.
import server/scenarios { read_file, run_command, write_file }
import ../main { press, quit, screen, start, with_example }
import ../samples { example_homes, example_rules }

test "only the vacant homes are listed, and q quits" with scenarios {
  with_example(() => {
    program = start("Birkevej 12")
    press(program, "\x1b[B", "Søgade 3, st.")
    expect not screen(program).contains("Møllevænget")
    quit(program)
  })
}

test "Ctrl-C isn't a success" with scenarios {
  with_example(() => {
    program = start("Birkevej 12")
    program.type_text("\x03")
    expect program.wait_for_exit(5s) == 130
  })
}

test "it says why it can't start" with scenarios {
  with_example(() => {
    expect run_command("a").stderr.contains("can't use the terminal")
    expect run_command("b").stderr == "chains: b/: no such file or folder\n"

    write_file("a/homes.csv", example_homes + "B-01,Vej 1,Nord,1,1,,,\n")
    refused = run_command("a")
    expect refused.stderr == "chains: homes.csv: the id B-01 is used twice, on line 12\n"
    expect refused.exit_code == 1
  })
}

test "an export that failed isn't taken for an empty waiting list" with scenarios {
  with_example(() => {
    write_file("a/applicants.csv", "")
    refused = run_command("a")
    expect refused.stderr == "chains: applicants.csv: there's no column called id\n"
    expect refused.exit_code == 1
  })
}

test "a damaged record is left alone" with scenarios {
  with_example(() => {
    blank_reason = `{"home":"B-04","household":"101","cause":{"passed_over":" "}}`
    damaged = each("", "[1", `{"offers":[],"history":[],"exclusions":[` + blank_reason + "]}")
    write_file("a/offers.json", damaged)
    refused = run_command("a")
    expect refused.exit_code == 1 and refused.stderr.starts_with("chains: offers.json is damaged")
    expect read_file("a/offers.json") == damaged
  })
}

test "a priority that lacks its comma is refused" with scenarios {
  with_example(() => {
    write_file("a/rules.txt", example_rules + "priority: group children from 5 rooms\n")
    refused = run_command("a")
    expect refused.stderr
      == "chains: rules.txt: expected a comma before \"from 5 rooms\", on line 24\n"
    expect refused.exit_code == 1
  })
}

test "no days to answer in is a mistake" with scenarios {
  with_example(() => {
    write_file("a/rules.txt", example_rules.replace("answer days: 7", "answer days: 0"))
    refused = run_command("a")
    expect refused.stderr
      == "chains: rules.txt: expected a number of days from 1 to 365, on line 11\n"
    expect refused.exit_code == 1
  })
}

test "a notice names a priority's group that nobody is in" with scenarios {
  with_example(() => {
    unchanged = start("Birkevej 12")
    expect not screen(unchanged).contains("Nobody is in")
    quit(unchanged)

    write_file("a/rules.txt", example_rules + "priority: group childern\n")
    quit(start("Nobody is in the group childern"))
  })
}
