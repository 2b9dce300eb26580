# Notes

## Open questions about the spec
The brief is short, so these were decided here.
- **Does sieving remove a layer?** No. Drawing, sieving and removing are three jobs, and each takes
  one digger for a day. Only removing destroys anything.
- **What records the order of layers?** Drawing. Two layers are in a known order when both were
  drawn at the same spot, or a chain of such pairs joins them. Having seen it on screen is no record.
- **Is the money daily?** No. There's one grant for the whole dig, to spend on any day.
- **May the trench show where the bedrock is?** It does. A layer that lies right on the bedrock has
  no dots under it, as with the mosaic on site 2, so a player can tell without digging. That's an
  exception to rule 8. Dots under every layer would hide it.
- **Should a removal that may be a slip be questioned?** It isn't. D is a spot and also the letter
  for "draw", so `r a d b`, with its comma left out, destroys the top layers at A, D and B.
- **Should `next` end a day on which nobody has worked?** It does, so `dsr b, next` takes two days:
  the third job ends the first, and `next` gives up the second. It could be refused there.

## Rules that must always hold
1. I can't remove a layer while another covers it at that spot.
2. What I destroy without recording it never counts, and what I have recorded is never lost:
   every layer that I drew or dated is in the report, and the score counts those alone.
3. Every date range in the report follows from my recorded finds and layer order.
4. Every date range in the report contains the true year.
5. I get thirty days and one grant, no more, and an order that's refused costs me nothing.
6. Every site has a mosaic showing on the first day, and my records can get it dated.
7. A find is bagged once, and paid for once.
8. Until the final report, I'm told nothing that I haven't uncovered, sieved out or paid to date.

## Other rules
The game's `help` gives the orders, the kinds of evidence and the points.
- A day ends by itself once all three diggers have a job, and a line of orders may run on into the
  next day.
- Dating costs £5 for pottery, £10 for a coin, £40 for a hearth, and £50 for grain or bones.
- A lab result comes at once. Finds can still be dated after day 30, until `finish`.
- A bagged find proves nothing until it's dated. A dated one dates its own layer even if that was
  never drawn, but no other.
- A layer may be of the same year as the one under it, for all that the records show.
- A line with a mistake in it does nothing. A refused order skips the rest of its line, unless it
  was refused because that work was already done.
- The end of the input ends the dig, as `finish` does. A game isn't saved.
- Layer numbers are shuffled, and the notes are sorted by what's proved, so neither gives away the
  true order. Layers with the same range are listed by how many were drawn under them, and then as
  they were recorded, drawn ones first.
- An uncovered layer shows how thick it is at that spot, and whether it lies on the bedrock,
  but not which layers lie under it.
- On every site, the finds at some one spot can date the mosaic to within 100 years.
- The closing percentage compares the score with that for drawing and dating everything, rounded up.
