import ./testing/fixtures { small_site }
import ./testing/transcripts { say }

test "each job says what it did" {
  var dig = Dig(small_site())
  expect say(edit dig, "ds b") == [
    "Drew fire 104 at B, C.",
    "Sieved fire 104 at B: #1 grain (£50).",
    "Day 1 of 30. 1 digger free, £300. Your orders?",
  ]
  expect say(edit dig, "finds, date 1, finds") == [
    "Find  From           What   Made AD",
    "  #1  fire 104 at B  grain  £50 to date",
    "#1 grain goes to the lab for £50. It's due on day 5.",
    "Find  From           What   Made AD",
    "  #1  fire 104 at B  grain  due on day 5",
    "Day 1 of 30. 1 digger free, £250. Your orders?",
  ]

  // The day's last job brings the next morning's picture.
  lines = say(edit dig, "remove a")
  expect lines[0] == "Removed mosaic 102 at A, undrawn. Under it is rubbish 103 *metal*."
  expect lines.any(line => line.contains("[A]"))
  expect lines.last() == "Day 2 of 30. 3 diggers free, £250. Your orders?"
  expect say(edit dig, "next, next, next, finds")[3..6] == [
    "The lab reports on #1, from fire 104: charred barley, AD 320 to 360. Score: 11.",
    "Find  From           What            Made AD",
    "  #1  fire 104 at B  charred barley  320 to 360",
  ]
}
