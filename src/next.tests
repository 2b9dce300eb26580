// "next" gives up the rest of a day, but not a day that a job on its line has only just brought on.
import server/scenarios
import ./dig { Dig }
import ./main { with_game }
import ./testing/fixtures { small_site }
import ./testing/transcripts { answers_to, fire_at_b_is_dug, gone_home, idle, say }

test "\"next\" is refused after the day's last job, but not on a line of its own" with scenarios {
  with_game(() => {
    expect answers_to(["dsr b, next", "next"])
      == fire_at_b_is_dug + [
        "That day has already ended.",
        "Samples to send: #2. The next would be due on day 6.",
        "Day 2 of 30. 3 diggers free, £300. Your orders?",
        "The diggers go home.",
        "Samples to send: #2. The next would be due on day 7.",
        "Day 3 of 30. 3 diggers free, £300. Your orders?",
      ]
  })
}

test "each \"next\" is refused until somebody works, and the line goes on" with scenarios {
  with_game(() => {
    expect answers_to(["dsr b, date 2, d a, next, next, s a"])
      == fire_at_b_is_dug + [
        "#2 grain goes to the lab for £50. It's due on day 6.",
        "The top layer at A is already drawn.",
        "That day has already ended.",
        "That day has already ended.",
        "Sieved fire 107 at A: nothing.",
        "Day 2 of 30. 2 diggers free, £250. Your orders?",
        "The lab reports on #2, from fire 107: charred barley, AD 955 to 1045. Score: 7.",
      ]
    expect answers_to(["dsr b, d b, next, next"])
      == fire_at_b_is_dug + [
        "Drew rubbish 108 at B.",
        "The diggers go home.",
        "The diggers go home.",
        "Samples to send: #2. The next would be due on day 8.",
        "Day 4 of 30. 3 diggers free, £300. Your orders?",
      ]
  })
}

test "nothing but work lets \"next\" follow the job that ended a day" {
  last_job = each("draw a", "sieve a", "remove a")
  between =
    each("", "look", "finds", "notes", "help", "date 1 1", "rush 1", "draw c", "sieve b", "next")
  var dig = Dig(small_site())
  _ = say(edit dig, "ds b")
  expect say(edit dig, "{last_job}, {between}, next").has("That day has already ended.")
  expect (dig.day(), dig.free_diggers()) == (2, 3)
}

test "a job that was already done ends no day, so \"next\" can follow it" {
  var dig = Dig(small_site())
  _ = say(edit dig, "dsr b")
  expect say(edit dig, "draw c, next").last() == "Day 3 of 30. 3 diggers free, £300. Your orders?"
}

test "once a job has ended day 30, \"next\" is told that the time is up" with scenarios {
  with_game(() => {
    lines = answers_to([idle(29), "dsr b, next, date 2"])
    expect lines[..29] == gone_home(29)
    expect lines[29] == "Day 30 of 30. 3 diggers free, £300. Your orders?"
    expect lines[30..] == [
      "Drew fire 107 at A, B.",
      "Sieved fire 107 at B: #1 pottery (£5), #2 grain (£100 to rush).",
      "Removed fire 107 at B. Under it is rubbish 108 *pottery*.",
      "Your 30 days are up.",
      "The rest of the line was skipped.",
      "Find  From           What     Made AD",
      "  #1  fire 107 at B  pottery  £5 to date",
      "  #2  fire 107 at B  grain    too late",
      "The builders are back. You have £300: \"date\" coins or pottery, then \"finish\".",
    ]
  })
}
