// The steps and the pictures of README.md's example.
import system { FakeDisk }
import ../samples { finished_move }
import ./desk { Desk, inside, printed_names, up }

with Fs, Disk, FileInfo, FileControl = FakeDisk.new()

test "a vacancy goes through the offers, the post and the answers to a finished move" {
  var desk = Desk.start()
  offered = desk.press("\r\r")
  expect offered.contains("2 letters due") and inside(offered).contains("""
    B-04 Birkevej 12 · 5 rooms · ready 15 Mar 2027
    └ Offered: Familien Holm · moves 15 Mar 2027 · not sent
      └ B-03 Birkevej 5, 1. tv · 4 rooms · ready 10 Apr 2027
        └ Offered: Familien Nguyen · moves 15 Apr 2027 · not sent
          └ S-02 Søgade 3, 2. tv · 3 rooms · ready 4 May 2027
            └ Proposed: Mette og Jonas Krogh · could move 15 May 2027
    S-01 Søgade 3, st. · 2 rooms · ready 8 Apr 2027
    └ Proposed: Inger Mortensen · could move 15 Apr 2027
    """)

  expect desk.press("oy").count("answer by 14 Jan 2027") == 2
  expect printed_names() == ["Familien Holm", "Familien Nguyen"]

  expect inside(desk.press("{up}ry{up}ay")).contains("""
    B-04 Birkevej 12 · 5 rooms · ready 15 Mar 2027
    └ Accepted: Familien Holm · moves 15 Mar 2027
      └ B-03 Birkevej 5, 1. tv · 4 rooms · ready 10 Apr 2027
        └ Proposed: Familien Østergaard · could move 15 Apr 2027
    S-01 Søgade 3, st. · 2 rooms · ready 8 Apr 2027
    └ Proposed: Inger Mortensen · could move 15 Apr 2027
    """)

  desk.restart(finished_move("B-03"))
  expect desk.press("").contains("B-04 · Familien Holm · moved in")
  expect inside(desk.press("y")).contains("""
    B-03 Birkevej 5, 1. tv · 4 rooms · ready 10 Apr 2027
    └ Proposed: Familien Østergaard · could move 15 Apr 2027
    S-01 Søgade 3, st. · 2 rooms · ready 8 Apr 2027
    └ Proposed: Inger Mortensen · could move 15 Apr 2027
    """)
}
