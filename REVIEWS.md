# Reviews

## 2027-01-07, after "Let a job name a layer"
**No bug found.** I tried these on the built program:
- 12,000 random games on sites 0 to 999, against a separate model of the rules. They mixed letters,
  layer numbers, joined jobs, `next`, `date` and `rush`, and many ran past day 30. The answers,
  refusals, due days, reminders, ranges and scores all agreed, and every range held the true year.
- On each of those sites, a game that dated the mosaic to a century within the days and the grant.
- Sites 0 to 49,999, dug for as long as layers and days lasted. Each showed a mosaic, and none panicked.
- CR LF, a byte-order mark, control characters, odd and huge numbers, a last line with no ending,
  5,000 `notes` on a line (0.3 s), a terminal, unreadable input, a full disk, and the game piped
  into itself. All 40 given cases match, allowing for the help's new line in the older 16.

**For the owner to decide.** README.md or NOTES.md names each of these, but they could hurt a player.
The lines are for the first morning at site 7.
1. `r c d e`, typed for `r c, d e`, destroys the mosaic and two spots of fire 106, all undrawn. It's
   the one lost comma that isn't caught, and there's no undo.
2. `r 107 d 106` is rejected, though the ticket lets numbers and letters mix "in any order". So is
   `s a b d e`. Nothing is lost, but the line has to be split. This is NOTES.md's open question.
3. `dsr b`, and then `next` on a line of its own, gives up all of day 2 without asking.
4. A game isn't saved. Ctrl-D ends the dig at once and shows the true history. Ctrl-C loses the dig,
   and a new site's number too, since that's only printed after the final report.
