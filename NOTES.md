# Notes

## Open questions about the spec
None.

## Rules that must always hold
1. I can't remove a layer while another covers it at that spot.
2. What I destroy without recording it never counts, and what I have recorded is never lost:
   every layer that I drew or dated is in the report, and the score counts those alone.
3. Every date range in the report follows from my recorded finds and layer order.
4. Every date range in the report contains the true year.
5. I get thirty days and one grant, no more, and an order that's refused costs me nothing.
6. Every site has a mosaic showing on the first day, and my records can get it dated.
7. A find is bagged once, and paid for once.
8. Until the final report, I'm told nothing that I haven't uncovered, sieved out or paid to date,
   except that an uncovered layer shows its thickness, and whether it lies on the bedrock.
9. If I type a space for a comma between two orders, the line does nothing, unless it then reads
   `c d e` there.
10. `next` never costs me a whole day that a job on the same line has only just brought on.

## Other rules
The game's `help` gives the orders, the kinds of evidence and the points.
- Sieving doesn't remove a layer. Only removing destroys anything.
- Only drawing records order. Two layers are in a known order when both were drawn at the same spot,
  or a chain of such pairs joins them. Having seen it on screen is no record.
- A day ends by itself once all three diggers have a job, and a line of orders may run on into the
  next day.
- Each `next` is refused with "That day has already ended." when a job earlier on its line has ended
  a day, and nobody has worked since. A dating, a look or a job that was already done isn't work.
  Any other `next` gives up the day, even a whole one. After day 30 it gets "Your 30 days are up."
- There's one grant for the whole dig, to spend on any day.
- Dating costs £5 for pottery, £10 for a coin, £40 for a hearth, and £50 for grain or bones.
- A lab result comes at once. Finds can still be dated after day 30, until `finish`.
- A bagged find proves nothing until it's dated. A dated one dates its own layer even if that was
  never drawn, but no other.
- A layer may be of the same year as the one under it, for all that the records show.
- A line with a mistake in it does nothing, and the leftmost mistake is the one that's reported.
- In a job's list of spots, a `d` with a spot on each side is a mistake, unless it comes straight
  after `c` and straight before `e`. As an order, `f` is an unknown word.
- A refused order skips the rest of its line, unless it was refused because that work was already
  done, or because that day had already ended.
- The end of the input ends the dig, as `finish` does. A game isn't saved.
- Layer numbers are shuffled, and the notes are sorted by what's proved, so neither gives away the
  true order. Layers with the same range are listed by how many were drawn under them, and then as
  they were recorded, drawn ones first.
- A site may have no pit or no fire.
- On every site, the finds at some one spot can date the mosaic to within 100 years.
- The closing percentage compares the score with that for drawing and dating everything, rounded up.
