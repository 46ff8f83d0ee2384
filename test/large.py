#!/usr/bin/env python3
"""Types into the built program, $PROGRAM, on a pseudo-terminal, for a very large association.

Each scene starts the program afresh, on the files that the scene before it has left.
"""
import datetime
import fcntl
import json
import os
import pty
import random
import select
import struct
import subprocess
import termios
import time

HOMES, VACANCIES, APPLICANTS, ESTATES = 20_000, 300, 100_000, 60
CHAINS = 20
OLD_MOVES, OLD_REFUSALS = 25_000, 12_500


def write_files():
    rng = random.Random(1)
    with open("rules.txt", "w") as file:
        file.write("repaint days: 14\nmoving days: 5\nnotice days: 21\nmove in on: 1, 15\n")
        file.write("answer days: 7\n")
        file.write("priority: group urgent\npriority: tenants of the estate\npriority: tenants\n")

    with open("homes.csv", "w") as file:
        file.write("id,address,estate,rooms,rent,step_free,vacant_from,repaint_days\n")
        for home in range(HOMES):
            rooms = rng.randint(1, 5)
            vacant_from = "2027-03-01" if home < VACANCIES else ""
            file.write(f"H{home},Vej {home},E{home % ESTATES},{rooms},{2000 * rooms},,{vacant_from},\n")

    with open("applicants.csv", "w") as file:
        file.write("id,name,since,people,lives_in,groups,min_rooms,max_rooms,max_rent,estates,step_free\n")
        for person in range(APPLICANTS):
            since = datetime.date(1990, 1, 1) + datetime.timedelta(days=rng.randrange(13_000))
            home = f"H{person}" if VACANCIES <= person < HOMES and person % 3 == 0 else ""
            group = "urgent" if person % 9_000 == 1 else ""
            estates = ",".join(f"E{rng.randrange(ESTATES)}" for _ in range(rng.randint(0, 5)))
            file.write(f'{person},Name {person},{since},2,{home},{group},{rng.randint(1, 4)},,,"{estates}",\n')


class Program:
    def __init__(self, expected="Vacancy chains"):
        self.keyboard, terminal = pty.openpty()
        fcntl.ioctl(terminal, termios.TIOCSWINSZ, struct.pack("4H", 30, 100, 0, 0))
        self.process = subprocess.Popen([os.environ["PROGRAM"], "."], stdin=terminal, stdout=terminal)
        os.close(terminal)
        self.press("", expected)

    def press(self, keys, expected):
        """Types the keys, and waits until the program draws the expected text."""
        start, drawn = time.monotonic(), b""
        os.write(self.keyboard, keys.encode())
        while expected.encode() not in drawn:
            assert select.select([self.keyboard], [], [], 60)[0], f"it didn't draw {expected}"
            drawn += os.read(self.keyboard, 65536)
        print(f"{keys!r:6} {time.monotonic() - start:.3f} s")

    def quit(self):
        os.write(self.keyboard, b"q")
        try:
            while os.read(self.keyboard, 65536):
                pass
        except OSError:
            pass  # On Linux, this is how a read says that the program has closed the terminal.
        assert self.process.wait() == 0


def saved():
    with open("offers.json") as file:
        return json.load(file)


def save(records):
    with open("offers.json", "w") as file:
        json.dump(records, file)


def printed():
    with open("letters.txt") as file:
        return file.read()


def write_old_history():
    """Saves 100,000 old lines that have no names, with each offer far from its answer."""
    def lines(people, date, event):
        return [
            {"date": date, "home": f"H{person % HOMES}", "household": str(person), "event": event}
            for person in people
        ]

    moved, refused = range(OLD_MOVES), range(OLD_MOVES, OLD_MOVES + OLD_REFUSALS)
    history = lines(refused, "2020-09-01", {"offered": "2020-11-01"})
    history += lines(refused, "2020-09-02", "refused")
    history += lines(moved, "2025-09-01", {"offered": "2025-11-01"})
    history += lines(moved, "2025-09-02", "accepted")
    history += lines(moved, "2025-11-01", "moved_in")
    exclusions = [
        {"home": f"H{person % HOMES}", "household": str(person), "cause": "refused"}
        for person in refused
    ]
    save({"offers": [], "exclusions": exclusions, "history": history})


def fill_chains():
    """No household gets two offers."""
    program = Program()
    for _ in range(CHAINS):
        program.press("f", "Make these offers?")
        program.press("y", "Made ")
        program.press("n", "Queue for")
    program.quit()

    offers = saved()["offers"]
    assert len({offer["household"] for offer in offers}) == len(offers) > CHAINS


def refuse_first_chain():
    """The first row is the top of the first chain, so its refusal unravels all of that chain."""
    offers = saved()["offers"]
    program = Program()
    program.press("r", "refused H0?")
    program.press("y", "Recorded the refusal")
    program.press("P", "Wrote ")
    program.quit()

    remaining = saved()["offers"]
    assert len(remaining) < len(offers) and all(offer in offers for offer in remaining)
    assert printed().count("Moving date:") == len(remaining)


def start_on_old_history():
    """Every old refusal lapses, and nobody who has moved gets an offer."""
    write_old_history()
    program = Program("refusal lapsed")
    program.press("y", "Proposed")
    program.press("f", "Make these offers?")
    program.press("y", "Made ")
    program.quit()

    records = saved()
    assert not records["exclusions"]
    assert sum(line["event"] == "refusal_lapsed" for line in records["history"]) == OLD_REFUSALS
    assert records["offers"] and all(int(offer["household"]) >= OLD_MOVES for offer in records["offers"])


def post_all_letters():
    """Beside that history, more chains are filled, and all of their letters are posted at once."""
    program = Program()
    for _ in range(CHAINS):
        program.press("n", "Queue for")
        program.press("f", "Make these offers?")
        program.press("y", "Made ")
    program.press("o", "been posted?")
    program.press("y", "Recorded ")
    program.quit()

    assert printed().count("Please answer by") == len(saved()["offers"]) > CHAINS


def put_off_latest_move():
    """The latest move is put off until the next month, and its letter is sent. No other offer changes."""
    *others, last = sorted(saved()["offers"], key=lambda offer: offer["move_in"])
    month = datetime.date.fromisoformat(last["move_in"]).replace(day=1)
    later = (month + datetime.timedelta(days=31)).replace(day=1)
    program = Program()
    program.press(f"/{last['home']} Vej\rd", "2027-04-01:")
    program.press(f"{later}\r", "Its letter is due")
    program.press("o", "been posted?")
    program.press("y", "Recorded ")
    program.quit()

    offers = saved()["offers"]
    assert len(offers) == len(others) + 1
    [changed] = [offer for offer in offers if offer not in others]
    assert (changed["home"], changed["move_in"]) == (last["home"], str(later))
    assert printed().count("Please answer by") == 1


def close_for_no_answer():
    """Nobody answers. Each chain's top offer is closed, and every household gets one letter."""
    silent = saved()
    for offer in silent["offers"]:
        offer["mailing"] = {"sent": "2020-01-01"}
    save(silent)
    sent = len(silent["offers"])

    program = Program()
    program.press("x", "Close these offers")
    program.press("y", "Closed ")
    program.press("o", "been posted?")
    program.press("y", "Recorded ")
    program.quit()

    records = saved()
    assert not records["offers"] and not records["withdrawals"]
    assert sum(line["event"] == "withdrawal_sent" for line in records["history"]) == sent
    letters = printed()
    assert letters.count("WITHDRAWAL") == sent
    assert letters.count("no answer came") == len(records["exclusions"]) == CHAINS + 1


def change_files_while_open():
    """A change at the very end of a large file is noticed, even with the same size and time.

    Once the file has been put back, as a new file, the decision goes through.
    """
    program = Program()
    for name in ["offers.json", "applicants.csv"]:
        with open(name, "rb") as file:
            original = file.read()
        stat, decided = os.stat(name), saved()
        with open(name, "wb") as file:
            file.write(original[:-1] + b" ")
        os.utime(name, ns=(stat.st_atime_ns, stat.st_mtime_ns))
        program.press("sAbroad\r", f"{name} has changed")

        with open(name, "rb") as file:
            assert file.read() == original[:-1] + b" "
        with open("backup", "wb") as file:
            file.write(original)
        os.replace("backup", name)
        assert saved() == decided
        program.press("\r", "Passed over ")
        assert len(saved()["history"]) == len(decided["history"]) + 1
    program.quit()


write_files()
fill_chains()
refuse_first_chain()
start_on_old_history()
post_all_letters()
put_off_latest_move()
close_for_no_answer()
change_files_while_open()
