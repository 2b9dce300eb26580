# Notes

## Open questions about the spec
The brief is short, so these were decided here.
- **Does sieving remove a layer?** No. Drawing, sieving and removing are three jobs, and each takes
  one digger for a day. Only removing destroys anything.
- **What records the order of layers?** Drawing. Two layers are in a known order when both were
  drawn at the same spot, or a chain of such pairs joins them. Having seen it on screen is no record.
- **Is the money daily?** No. There's one grant for the whole dig, to spend on any day.

## Rules that must always hold
1. I can't remove a layer while another covers it at that spot.
2. What I destroy without recording it never counts, and what I have recorded is never lost.
3. Every date range in the report follows from my recorded finds and layer order.
4. Every date range in the report contains the true year.
5. I get thirty days and one grant, no more, and an order that's refused costs me nothing.
6. Every site has a mosaic showing on the first day, and my records can get it dated.
