// Whole games, from the first order to the final report: README.md's, and three well-played digs.
import server/scenarios { run_command }
import ./main { with_game }
import ./testing/transcripts { answers_to }

// The final report's table of what the records prove, and then its verdict.
fn report_on(site: Int, lines: [Str]) -> List<Text> {
  game = run_command("--site {site}", input: "{lines.join("\n")}\n")
  expect game.exit_code == 0 and game.stderr == ""
  (_, some(report)) = game.stdout.cut_text("WHAT YOUR RECORDS PROVE\n") else panic("no report")
  [proved, _, verdict] = report.split_text("\n\n") else panic("it has three more paragraphs")
  (proved.lines() + verdict.lines()).map(line => Text(line))
}

test "the example in README.md runs as shown" with scenarios {
  with_game(() => {
    lines = ["draw b, sieve b, remove b", "date 2", "next, next, next, next", "notes", "finish"]
    expect answers_to(lines).last_items(4) == [
      "Layer     Years AD     Not before         Not after          Pts",
      "107 fire  955 to 1045  #2 charred barley  #2 charred barley    7",
      "Score so far: 7",
      "Day 6 of 30. 3 diggers free, £250. Your orders?",
    ]
  })
}

test "one spot and two dates earn half a page in the newsletter" with scenarios {
  with_game(() => {
    lines = [
      "dsr b, dr b, dr b, dsr b, dr b, dr b, dsr b, dr b",
      "dr b, dsr b, date 5, dsr b, dr b, dr b, date 6",
      "notes",
    ]
    expect report_on(3, lines) == [
      "Layer        Years AD      Not before          Not after          Pts",
      "111 floor    by 275        -                   #5 charred barley    1",
      "125 fire     by 275        -                   #5 charred barley    1",
      "116 pit      117 to 275    #6 coin of Hadrian  #5 charred barley    4",
      "114 fire     235 to 275    #5 charred barley   #5 charred barley   11",
      "104 mosaic   235 or later  #5 charred barley   -                    3",
      "115 floor    235 or later  #5 charred barley   -                    1",
      "129 rubbish  235 or later  #5 charred barley   -                    1",
      "117 floor    235 or later  #5 charred barley   -                    1",
      "121 floor    235 or later  #5 charred barley   -                    1",
      "103 rubbish  235 or later  #5 charred barley   -                    1",
      "105 rubbish  235 or later  #5 charred barley   -                    1",
      "109 floor    235 or later  #5 charred barley   -                    1",
      "124 fire     235 or later  #5 charred barley   -                    1",
      "The mosaic was laid in AD 295. Your report says: 235 or later.",
      "Score: 28, where endless time and money would get 132 (22%).",
      "The parish newsletter gives you half a page.",
      "To dig here again, use --site 3.",
    ]
  })
}

test "three spots and nine dates earn a gallery in the museum" with scenarios {
  with_game(() => {
    lines = [
      "dr c, r d, dsr c, date 1, r d, dsr c, r d, dsr c",
      "dr c, sr d, dsr c, sr d, date 7, dsr c, date 8, sr d",
      "dr c, sr d, dr b, r c, r d, dr b, sr c, sr d",
      "dsr c, date 17, dsr b, r d, dr b, r c, r d, dsr b",
      "r c, sr d, dsr b, r c, sr d, dsr b, sr c, dr b",
      "r c, sr d, date 11, date 22, date 27, date 18, date 28",
      "notes",
    ]
    expect report_on(4, lines) == [
      "Layer        Years AD       Not before              Not after        Pts",
      "121 floor    40 to 266      #28 South Gaulish bowl  #17 buried dog     2",
      "125 rubbish  98 to 266      #27 coin of Trajan      #17 buried dog     4",
      "126 floor    98 to 266      #27 coin of Trajan      #17 buried dog     4",
      "120 rubbish  120 to 266     #22 Lezoux dish         #17 buried dog     4",
      "110 fire     120 to 266     #22 Lezoux dish         #17 buried dog     4",
      "128 pit      176 to 266     #17 buried dog          #17 buried dog     7",
      "114 floor    193 to 372     #18 coin of Severus     #8 baked hearth    4",
      "117 rubbish  193 to 372     #18 coin of Severus     #8 baked hearth    4",
      "102 mosaic   193 to 372     #18 coin of Severus     #8 baked hearth   12",
      "127 floor    325 to 372     #11 Portchester jar     #8 baked hearth   11",
      "119 floor    332 to 372     #8 baked hearth         #8 baked hearth   11",
      "101 fire     369 to 409     #7 charred oats         #7 charred oats   11",
      "130 floor    369 to 1261    #7 charred oats         #1 baked hearth    1",
      "118 rubbish  369 to 1261    #7 charred oats         #1 baked hearth    1",
      "104 fire     369 to 1261    #7 charred oats         #1 baked hearth    1",
      "103 floor    1211 to 1261   #1 baked hearth         #1 baked hearth   11",
      "129 fire     1211 or later  #1 baked hearth         -                  1",
      "The mosaic was laid in AD 317. Your report says: 193 to 372.",
      "Score: 93, where endless time and money would get 164 (57%).",
      "The museum clears a gallery for your site.",
      "To dig here again, use --site 4.",
    ]
  })
}

test "a dig that dates the mosaic to a century is set for students" with scenarios {
  with_game(() => {
    lines = [
      "dsr b, sr d, dr b, r d, dsr b, sr d, dr b, sr d",
      "date 6, dr d, dsr b, dsr d, dsr d, dsr d, dsr d, date 12",
      "dr c, r d, dsr c, sr d, dsr c, dr d, dr c, sr d",
      "date 18, dr b, sr c, sr d, dsr d, date 23, dsr b, date 25",
      "sr c, date 13, date 19, date 22",
      "notes",
    ]
    expect report_on(8, lines) == [
      "Layer        Years AD       Not before            Not after         Pts",
      "129 floor    84 to 134      #25 baked hearth      #25 baked hearth   11",
      "125 pit      98 to 125      #22 coin of Trajan    #23 buried cat     11",
      "123 fire     120 to 211     #19 Lezoux dish       #18 baked hearth    7",
      "120 pit      120 to 1431    #19 Lezoux dish       #6 baked hearth     1",
      "114 floor    151 to 211     #18 baked hearth      #18 baked hearth    7",
      "130 rubbish  151 to 338     #18 baked hearth      #12 baked hearth    4",
      "111 rubbish  151 to 338     #18 baked hearth      #12 baked hearth    4",
      "113 rubbish  240 to 338     #13 Oxford ware bowl  #12 baked hearth    7",
      "124 mosaic   240 to 338     #13 Oxford ware bowl  #12 baked hearth   21",
      "128 floor    288 to 338     #12 baked hearth      #12 baked hearth   11",
      "122 rubbish  288 to 1431    #12 baked hearth      #6 baked hearth     1",
      "110 rubbish  288 to 1431    #12 baked hearth      #6 baked hearth     1",
      "101 pit      288 to 1431    #12 baked hearth      #6 baked hearth     1",
      "103 fire     288 to 1431    #12 baked hearth      #6 baked hearth     1",
      "115 floor    1391 to 1431   #6 baked hearth       #6 baked hearth    11",
      "121 floor    1391 or later  #6 baked hearth       -                   1",
      "106 floor    1391 or later  #6 baked hearth       -                   1",
      "105 rubbish  1391 or later  #6 baked hearth       -                   1",
      "The mosaic was laid in AD 333. Your report says: 240 to 338.",
      "Score: 102, where endless time and money would get 142 (72%).",
      "Students will be set your report for a hundred years.",
      "To dig here again, use --site 8.",
    ]
  })
}
