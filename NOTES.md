# Notes

## Rules that must always hold
1. I can't remove a layer while another covers it at that spot.
2. What I destroy without recording it never counts, and what I have recorded is never lost:
   every layer that I drew or dated is in the report, and the score counts those alone.
3. Every date range in the report follows from my recorded finds and layer order, and contains the
   true year.
4. I get thirty days and one grant, no more, and an order that's refused costs me nothing.
5. Every site has a mosaic showing on the first day, and my records can date it to a century within
   the days and the grant.
6. Until the final report, I'm told nothing that I haven't uncovered, sieved out or paid to date,
   except that an uncovered layer shows its thickness, and whether it lies on the bedrock.
7. A find is bagged once, and paid for once. A sample that I pay for gets its result once, on its
   due day or when I finish, and counts in the final report. Until then, that result is neither told
   nor counted.
8. Any price that I'm shown for a find is what I'd be charged if I ordered that dating at that very
   point and had the money, and "too late" means that neither `date` nor `rush` is in time.
9. If I type a space for a comma between two orders, the line does nothing, unless it then reads
   `c d e` there.
10. While the dig goes on, only the word `next` gives up a day's unused diggers, and it never costs
    me a whole day that a job on the same line has only just brought on.
11. A job on a layer's number never draws, sieves or removes any other layer, and it costs and
    records just what the same work by letters does.
12. Every game tells me its site's number before it asks for my first order.

## Other rules
These are the rules that SPEC.md, README.md and the game's `help` don't give.

### Reading a line
- Of several mistakes on a line, the leftmost is reported. No order has a short form but those that
  README.md gives, so `f` and `n` are mistakes.
- In a job's list, a `d` with a spot or a layer's number on each side is a mistake, unless it comes
  straight after `c` and straight before `e`. That goes by what's typed, and not by the spots that a
  number stands for. So `r 107 d 106` is a mistake, and `r c d e` is always three spots.
- A last line with no ending is carried out before the end of the input ends the dig.

### Carrying out a line
- A refused order skips the rest of its line, unless it was refused because that work was already
  done, that sample was already at the lab, or that day had already ended. The jobs and spots that
  it leaves undone count as the rest of the line.
- Each `next` is refused with "That day has already ended." when a job earlier on its line has ended
  a day, and nobody has worked since. Dating a find, sending a sample, getting a result, a look and
  a job that was already done aren't work. Any other `next` gives up the day, even a whole one.
  After day 30 it gets "Your 30 days are up."
- A layer's number is exactly three digits, from 100 to 999. When its job's turn comes, it stands
  for the spots where that layer is uncovered, from A to F, or the first alone for `draw`.
- Numbers and letters mix, and joined jobs cross a layer one job at a time: `dsr 106 c` is
  `d 106, s 106, r 106, dsr c`.
- A job on a layer that's uncovered nowhere gets "Layer 170 isn't uncovered anywhere.", even after
  day 30, and whether the layer is buried, gone or was never there.

### The lab
- "Today" is the day at that point in the line, and day 31 begins when day 30 ends. The prompt then
  offers to date just coins and pottery.
- A sample is paid for when it's sent. With `date`, it's due four days after the later of today and
  the day that the previous such sample is due. A rushed one takes no place in that queue, any
  number can be rushed, and a due day never changes.
- `date` and `rush` give the first refusal that applies: no such find, already dated, already at the
  lab, only a sample can be rushed, not ready in time, too little money.
- Results come as their day begins, in the order sent: after the answer to the job or `next` that
  ended the day before, and ahead of the rest of the line. Each shows the score up to and including
  itself. When the dig ends, those outstanding come before the report, by due day and then as sent.
- The list of finds gives the due day of a sample at the lab. For an unsent one, whatever money is
  left, it gives the price of `date` while that's in time, else that of `rush`, else "too late".
- A sieve's brackets agree with what that list would say straight after that one job, so on the new
  day if the job ends one. Each sample is priced as if it were the next one sent.
- When a line has brought on a new day, a reminder above the prompt lists each sample that `date` or
  `rush` would accept if it were sent next, if there are any. It ends with the day that `date` would
  give, or says that only `rush` is in time.

### The records and the report
- Only drawing records order, and having seen it on screen is no record. Two layers are also in a
  known order if a chain of pairs joins them, with each pair drawn at one spot.
- A dated find dates its own layer even if that was never drawn, but then no other.
- A layer may be of the same year as the one under it, for all that the records show.
- Layer numbers are shuffled, and the notes are sorted by what's proved, so neither gives away the
  true order. Layers with the same range are listed by how many were drawn under them, and then as
  they were recorded, drawn ones first.
- The closing percentage compares the score with that for drawing and dating everything, rounded up.

### The site
- A site may have no pit or no fire.
- On every site, the finds at some one spot can date the mosaic to within 100 years.
- "To dig here again, use --site 7." appears twice: between the instructions and the first trench,
  with a blank line on each side, and after the final report.
