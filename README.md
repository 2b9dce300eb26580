# Dig Before the Builders

This is a game for the terminal about a rescue excavation. Builders have struck a mosaic, and you
have thirty days, three diggers and £300 to find out what happened here. The game invents a past of
floors, pits, fires and rubbish, laid over one another. Removing a layer destroys it, and there's no
time to record everything. The final report scores only the history that your records can prove, and
sets it beside the truth.

## How to play

Run `stet build`, and then `tmp/main` to dig a new site. The game begins with its instructions and
the site's number, and `tmp/main --site 7` digs site 7 afresh each time. A game isn't saved.

The trench has six spots, A to F. You type orders, and each job works on the top layer at a spot.

| Order | Also | What it does |
|-|-|-|
| `draw a` | `d a` | Records the layer, here and wherever else it's uncovered. |
| `sieve a` | `s a` | Bags the layer's finds at that spot, and leaves the layer in place. |
| `remove a` | `r a` | Destroys the layer at that spot, and uncovers the one below. |
| `next` | | Ends the day early. |
| `date 2` | | Pays to date find #2. |
| `rush 2` | | Pays double to have sample #2 dated by tomorrow. |
| `look` | `l` | Shows the trench. |
| `finds` | | Lists your finds, and what dating them costs. |
| `notes` | `report` | Shows what you can prove so far. |
| `help` | `?` | Repeats the instructions, which explain the evidence and the score. |
| `finish` | `quit` | Ends the dig and prints the final report, as the end of the input does. |

Drawing, sieving and removing each take one digger, and the day ends by itself when all three have a
job. Orders can share a line, with commas between them, and a line may run on into the next day.
Jobs can be joined, as in `dsr b`, and can name several spots or a layer's number, as in `sieve a b`
or `remove 106`. A line with a mistake in it does nothing.

A find proves nothing until it's dated, and you can spend the grant on any day. Pottery (£5) and
coins (£10) are dated at once, even after day 30. Hearths (£40), grain (£50) and bones (£50) are
samples, which queue at the lab and take four days each. The lab takes none that would be due after
day 31.

### An example

Start `tmp/main --site 7`, and type these lines:

    draw b, sieve b, remove b
    date 2
    next, next, next, next
    notes
    finish

They record the fire at spot B before destroying it, send its grain to the lab, and wait for the
result. The notes then end like this:

    Layer     Years AD     Not before         Not after          Pts
    107 fire  955 to 1045  #2 charred barley  #2 charred barley    7
    Score so far: 7

## What's proved

`stet prove` proves these rules for every site and every game.

- A mosaic shows on the first day, and the site's number is printed before any order is read.
- Only a layer that nothing covers at a spot can be drawn, sieved or removed there. Removing records
  nothing, and no record is ever lost.
- You never get more than 90 digger-days or £300. A job or a dating that's refused costs nothing,
  and nor does a line that's rejected as a mistake.
- No find is bagged twice or paid for twice. The price that the game works out for a find is the one
  that the lab charges.
- A sample's result goes into the records once, on its due day or when you finish, and is there for
  the final report.
- A job on a layer's number never works on another layer.
- Until the dig ends, only a line with the order `next` gives up a day's unused diggers. It never
  gives up a whole day that a job on the same line has only just brought on.
- The words of two orders never pass as one order, unless they read `c d e` where they meet.
- The findings cover just the layers that you drew or dated, and the score adds up their points.
- Each finding's date range holds in every history that agrees with your records, and contains the
  true year.
- Only the final report looks up the true history, and no order is taken after it.

The proofs rely on a check that runs as each site is invented: no layer lies on a later one, or
holds a find that it couldn't have held.

## What's only tested

`stet test --scripts` tests these, with examples and with random games.

- The game doesn't crash or hang.
- A line is read as you typed it, and any mistake in it is noticed and explained.
- The printed answers, pictures, prices, years and points are the right ones. src/referee.tests
  checks most of them against a separate model of the rules.
- A job on a layer's number does just what the same work by letters does.
- Nothing that's printed during the dig gives away a buried layer, a true year or an undated find's
  age.
- The same number always gives the same site.
- The mosaic can be dated to a century within the days and the grant, and careful digging beats
  treasure hunting.

## Working on the game

NOTES.md has the finer rules. A line is read in src/orders.stet and run in src/talk.stet, and each
step of it is done in src/steps.stet. The state of the dig is in src/dig.stet, and its lab is in
src/lab.stet. Each test file in src/ is named for its subject, and the helpers that they share are
in src/testing/.
