# Notes

## Open questions about the spec
None.

## Rules that must always hold
1. I can't remove a layer while another covers it at that spot.
2. What I destroy without recording it never counts, and what I have recorded is never lost:
   every layer that I drew or dated is in the report, and the score counts those alone.
3. Every date range in the report follows from my recorded finds and layer order.
4. Every date range in the report contains the true year.
5. I get thirty days and one grant, no more, and an order that's refused costs me nothing.
6. Every site has a mosaic showing on the first day, and my records can date it to a century within
   the days and the grant.
7. A find is bagged once, and paid for once.
8. Until the final report, I'm told nothing that I haven't uncovered, sieved out or paid to date,
   except that an uncovered layer shows its thickness, and whether it lies on the bedrock.
9. If I type a space for a comma between two orders, the line does nothing, unless it then reads
   `c d e` there.
10. `next` never costs me a whole day that a job on the same line has only just brought on.
11. Unless I finish first, a sample's result is neither told nor counted before its due day.
12. Every sample that I pay for is paid for once, gets its result once, on its due day or when I
    finish, and counts in the final report.
13. A job on a layer's number never draws, sieves or removes any other layer.
14. It costs and records just what the same work by letters does.
15. Only the word `next` gives up a day's unused diggers while the dig goes on.
16. Any price that I'm shown for a find is what I'd be charged if I ordered that dating at that very
    point and had the money, and "too late" means that neither `date` nor `rush` is in time.
17. Every game tells me its site's number before it asks for my first order.

## Other rules
The game's `help` gives the orders, the kinds of evidence and the points.
- Sieving doesn't remove a layer. Only removing destroys anything.
- Only drawing records order. Two layers are in a known order when both were drawn at the same spot,
  or a chain of such pairs joins them. Having seen it on screen is no record.
- A day ends by itself once all three diggers have a job, and a line of orders may run on into the
  next day.
- Each `next` is refused with "That day has already ended." when a job earlier on its line has ended
  a day, and nobody has worked since. Dating a find, sending a sample, getting a result, a look and
  a job that was already done aren't work. Any other `next` gives up the day, even a whole one.
  After day 30 it gets "Your 30 days are up."
- There's one grant for the whole dig, to spend on any day.
- Dating costs £5 for pottery, £10 for a coin, £40 for a hearth, and £50 for grain or bones.
- Coins and pottery can still be dated after day 30, until `finish`. The prompt then offers just
  those.
- "Today" is the day at that point in the line, and day 31 begins when day 30 ends.
- A sample is paid for when it's sent. With `date`, it's due four days after the later of today and
  the day that the previous such sample is due. A rushed one takes no place in that queue, any
  number can be rushed, and a due day never changes.
- `date` and `rush` give the first refusal that applies: no such find, already dated, already at the
  lab, only a sample can be rushed, not ready in time, too little money.
- Results come as their day begins, in the order sent: after the answer to the job or `next` that
  ended the day before, and ahead of the rest of the line. Each shows the score up to and including
  itself. When the dig ends, those outstanding come before the report, by due day and then as sent.
- The list of finds gives the due day of a sample at the lab. For an unsent one, whatever money is
  left, it gives the price of `date` while that's in time, else that of `rush`, else "too late".
- A sieve's brackets agree with what that list would say straight after that one job, so on the new
  day if the job ends one. Each sample is priced as if it were the next one sent.
- When a line has brought on a new day, a reminder above the prompt lists each sample that `date` or
  `rush` would accept if it were sent next, if there are any. It ends with the day that `date` would
  give, or says that only `rush` is in time.
- A bagged find proves nothing until it's dated. A dated one dates its own layer even if that was
  never drawn, but no other.
- A layer may be of the same year as the one under it, for all that the records show.
- A line with a mistake in it does nothing, and the leftmost mistake is the one that's reported.
- In a job's list, a `d` with a spot or a layer's number on each side is a mistake, unless it comes
  straight after `c` and straight before `e`. That goes by what's typed, and not by the spots that a
  number stands for. So `r 107 d 106` is a mistake, and `r c d e` is three spots.
- As orders, `f` and `n` are unknown words.
- A layer's number is exactly three digits, from 100 to 999. When its job's turn comes, it stands
  for the spots where that layer is uncovered, from A to F, or the first alone for `draw`.
- Joined jobs cross a layer one job at a time: `dsr 106 c` is `d 106, s 106, r 106, dsr c`. The jobs
  and spots that a refusal leaves undone count as the rest of the line.
- A job on a layer that's uncovered nowhere gets "Layer 170 isn't uncovered anywhere.", even after
  day 30, and whether the layer is buried, gone or was never there.
- A refused order skips the rest of its line, unless it was refused because that work was already
  done, that sample was already at the lab, or that day had already ended.
- The end of the input ends the dig, as `finish` does. A last line with no ending is carried out
  first. A game isn't saved.
- "To dig here again, use --site 7." stands between the instructions and the first trench, with a
  blank line on each side, and follows the final report. `help` and `look` don't repeat it.
- Layer numbers are shuffled, and the notes are sorted by what's proved, so neither gives away the
  true order. Layers with the same range are listed by how many were drawn under them, and then as
  they were recorded, drawn ones first.
- A site may have no pit or no fire.
- On every site, the finds at some one spot can date the mosaic to within 100 years.
- The closing percentage compares the score with that for drawing and dating everything, rounded up.
