# Dig Before the Builders

A game for the terminal. Builders have struck a mosaic, and you have thirty days, three diggers and
£300 to find out what happened here. The game invents a past of floors, pits, fires and rubbish.
You draw, sieve and remove its layers, and pay to date what you find. Removing a layer destroys it,
and there's no time to record everything. The final report works out what your records prove, and
sets that beside the true history.

## Playing

    stet build
    tmp/main             # a new site
    tmp/main --site 7    # the same site each time

The game begins with its instructions, and `help` repeats them. It also gives the site's number, so
that you can start there afresh if you're interrupted. On site 7, try these lines:

    draw b, sieve b, remove b
    date 2
    next, next, next, next
    notes
    finish

They record the fire at spot B before it's destroyed, and send its grain to the lab. The result
comes on day 6, and then the notes show it:

    Layer     Years AD     Not before         Not after          Pts
    107 fire  955 to 1045  #2 charred barley  #2 charred barley    7

Coins and pottery are dated at once, even after day 30. Hearths, grain and bones are samples, which
queue at the lab and take four days each. `rush 2` costs double, skips the queue and is due tomorrow.
The lab takes nothing that would be due after day 31, so each new day reminds you of what you can
still send. If you finish early, the results that you've paid for come before the report.
A sieve shows what each find would cost if you sent it next, as in `#2 grain (£50)`. Late in the
dig, or behind a long queue, that becomes `(£100 to rush)`, and after day 30 `(too late)`.

A job can name a layer by its number, which stands for the spots where that layer is uncovered when
its turn comes. On the first morning at site 7, `remove 106` is `remove d e f`, and `draw 106` is
`draw d`, since one drawing takes in all three. Numbers and letters mix, as in `r 107 c 106`. Joined
jobs cross the layer one job at a time, so `dsr 106 c` is `d 106, s 106, r 106, dsr c`. A job on a
layer that's uncovered nowhere is refused, which costs nothing and skips the rest of the line.

Put a comma between orders. If you type a space instead, the line does nothing. Since `d` is both a
spot and short for `draw`, a `d` between two spots or layers counts as such a slip, as in `r a d b`
or `r 107 d 106`. There's one limit, so that `draw a b c d e f` works: `r c d e` always means three
spots, even if you meant `r c, d e`.

A day ends by itself with its third job, so the `next` in `dsr b, next` is refused. On a line of its
own, `next` gives up the day that the prompt shows.

## What's proved
Two things aren't proved anywhere below: that the game never crashes or hangs, and that a line does
just what you typed. So it's only tested that `date` isn't taken for `rush`, or one job, spot, layer
or find for another.

**Digging**
- The site's number is printed before any order is read. Its place in the opening, and that it
  brings back the same game, are only tested.
- A mosaic shows on the first day.
- Removing takes the one layer that nothing covers at that spot, and records nothing.
- Only a layer that's uncovered and still in the ground can be drawn or give up its finds. Drawing
  records it wherever it's uncovered. Sieving bags all its finds at that spot, and no find is ever
  bagged twice. No record is ever lost.
- Each job uses one of the 90 digger-days. While any are left, an uncovered layer can be removed,
  and can be drawn or sieved if it hasn't been.

**The lab**
- A bagged find can be paid for once, at its fixed price, if what's left of the £300 covers that.
  Only a sample can be rushed, for double, and a sample is taken only if it's due by day 31. Nothing
  else costs money.
- The price that the game works out for an unpaid find is just what the lab charges, or asks for if
  you lack it. It's the price of `rush` only if `date` is too late, and "too late" only if both are.
  That a sieve and the list of finds print that price is only tested.
- A coin or a pot is dated at once. A queued sample is due four days after the later of today and
  the last queued one's day, and a rushed one tomorrow. No due day ever changes.
- A sample's result goes into the records once, on its due day, ahead of that day's orders. It only
  comes sooner if you finish first. Every sample that you paid for counts in the final report.
- That each result is printed once, in the right place and order, is only tested. So are the choice
  among refusals, the reminder and the list of finds.

**Typing orders**
- A refused job at a spot changes nothing, nor does a refused dating, rushed or not, or a line
  that's rejected as a mistake. No line wins back time or money.
- A job on a layer's number only does that job, and only at a spot where that layer is on top just
  then. It never pays for a date, or sends diggers home. If the layer is uncovered nowhere, it's
  refused on any day, and changes nothing.
- The number stands for each spot where the layer is uncovered, once, from A to F, or the first
  alone for `draw`. That the work then says, costs and records just what it does by letters is only
  tested.
- After a refused job or dating, the rest of the line spends no time or money, unless that work was
  already done, or that sample was already at the lab.
- The words of two orders never pass as one order, unless they read `c d e` where they meet.
  Splitting a line into words, and rejecting all of it for one mistake, are only tested.
- Until the dig ends, a day's unused diggers are only given up by a line that has the word `next`
  as one of its orders.
- `next` never gives up a whole day that a job on the same line has only just brought on. That any
  other `next` is carried out is only tested.

**The findings and the score**
- There's one finding for each layer that you drew or dated a find from, and none for any other.
- Each finding's date range follows from the records: it holds in every history that agrees with
  the drawings and the lab results. It also contains the true year.
- No dated find is wasted: each range is as narrow as the finds that the drawings tie to it allow.
- The score is the sum of the findings' points, by the rule in `help`. That's the number after
  "Score" in the notes, in the lab's answer and at the end of the final report. Where several
  results come together, that's proved of the last, and only tested of the others.
- The table of what your records prove, in the notes and the final report, has one row for each
  finding. That the right years and points are printed, there or in the true history, is only
  tested.

**Keeping the truth back**
- Only the final report looks up the dig's true history, and no order is taken after it.
- The notes are made from your records alone, and a layer's surface shows no hidden find.
- That nothing else gives away a buried layer, a true year or an undated find's age before the
  report is only tested.

## What's checked as it runs
As a site is invented, each layer is checked to be no older than those before it, and to hold only
finds that it could have held. The proof about true years rests on that. A site is passed over
unless the finds at one spot pin its mosaic down to a century.

## What's only tested
- What's printed. src/referee.tests follows random games with a plain model of the rules, and checks
  the answer to each job and dating, the lab's reports, the reminder, the captions, the list of
  finds, the notes, and the final report's two tables, mosaic and percentage. It plays with one
  order on a line, and with several. test/run.sh checks the printed ranges against the printed years
  on 100 sites, and that each sample is reported once. The pictures and the reading of orders,
  including which mistake is reported, have examples.
- That each price on the screen is the one that's charged. src/prices.tests reads them from random
  games, and orders each dating in a copy of the dig.
- That a layer's number does what its letters do. src/layers.tests plays random games both ways, and
  expects the same text and the same dig after each line.
- That the dig gives nothing away. src/secrets.tests plays each game again on a twin site, with other
  years, other buried layers and other undated finds, and expects the same text up to the report.
  A sample counts as undated there until its result comes.
- That the mosaic can be dated to a century within the days and the grant.
- That careful digging beats treasure hunting, by playing whole games in several styles.
