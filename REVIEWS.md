# Reviews

## 2027-01-07, after "Let a job name a layer"
**No bug found.** I tried these on the built program:
- 12,000 random games on sites 0 to 999, against a separate model of the rules. They mixed letters,
  layer numbers, joined jobs, `next`, `date` and `rush`, and many ran past day 30. The answers,
  refusals, due days, reminders, ranges and scores all agreed, and every range held the true year.
- On each of those sites, a game that dated the mosaic to a century within the days and the grant.
- Sites 0 to 49,999, dug for as long as layers and days lasted. Each showed a mosaic, and none panicked.
- CR LF, a byte-order mark, control characters, odd and huge numbers, a last line with no ending,
  5,000 `notes` on a line (0.3 s), a terminal, unreadable input, a full disk, and the game piped
  into itself. All 40 given cases match, allowing for the help's new line in the older 16.

**For the owner to decide.** README.md or NOTES.md names each of these, but they could hurt a player.
The lines are for the first morning at site 7.
1. `r c d e`, typed for `r c, d e`, destroys the mosaic and two spots of fire 106, all undrawn. It's
   the one lost comma that isn't caught, and there's no undo.
2. `r 107 d 106` is rejected, though the ticket lets numbers and letters mix "in any order". So is
   `s a b d e`. Nothing is lost, but the line has to be split. This is NOTES.md's open question.
3. `dsr b`, and then `next` on a line of its own, gives up all of day 2 without asking.
4. A game isn't saved. Ctrl-D ends the dig at once and shows the true history. Ctrl-C loses the dig,
   and a new site's number too, since that's only printed after the final report.

## 2027-01-07, a second look, where the first didn't
**No bug found.** I tried these on the built program:
- The pictures and the end of the report, against a separate model, in 2,000 random games on 400
  sites, with negative and extreme site numbers among them. The trench, the drawings in `notes`, the
  two sections side by side, each layer's range or fate ("DESTROYED", "built over" and so on), the
  score and the percentage all agreed.
- On those sites, digging out and dating every find, a game for each patch. The "endless time and
  money" score is just what all that evidence earns, no *word* promised a find that wasn't there,
  and the true history agrees with the section in order and in kind.
- 300 new sites, each played again by the number that it printed. The text was the same.
- A short game on each of sites 50,000 to 99,999. Each showed a mosaic, and none panicked. On 371 a
  spot is bare bedrock from the first day, and a job there is refused as usual.
- Wrong and repeated options, odd find numbers, and lists typed in other ways (`r 106,107`, `r a-c`,
  `r fire 106`, `r a; r b`, a full-width comma). None of those lists dug anything.
- Input a byte at a time while the game is stopped and resumed, non-blocking input, arrow keys, and
  two minutes' idling at a terminal.

**For the owner to decide,** besides the four above, which still stand. Both are at site 7.
1. `n` is short for `next`, which neither `help`, README.md nor NOTES.md says. Since `d`, `s`, `r`
   and `l` all work, a player could type `n` for `notes`. On the first morning, that gives up all of
   day 1 without asking. `f` was dropped for much the same reason.
2. Typing `r a` and then Ctrl-D twice, to leave without entering the line, still removes the layer
   at A before the report. Any last line with no ending is carried out.

A few lines run to 84 columns, such as the lab's reports and a long reminder, so they'd wrap on a
terminal of 80. Nothing is lost by that.
