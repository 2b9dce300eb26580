ORDERS
Each job takes one digger for the day, and works on the top layer at a spot.
  draw A     Record the layer at A, and wherever else it's uncovered just now.
  sieve A    Bag the finds in the layer at A. A *word* under a spot is a find
             that shows, but others may be hidden.
  remove A   Destroy the layer at A, with any finds left in it.
  next       End the day early.
These take no digger.
  date 3     Pay to date find #3.
  rush 3     Pay double to have sample #3 back from the lab tomorrow.
  look       The trench.           finds    Your finds, and what dating costs.
  notes      What you can prove.   finish   Stop, and read the final report.
Orders can share a line, as in "draw a, remove a b". The jobs shorten to d, s
and r, which join up: "dsr c" draws, sieves and removes at C.
A job can name a layer: "sieve 107" sieves it wherever it's uncovered.

EVIDENCE
Two layers are in a known order if you drew both at the same spot.
Coins and pottery may be old when they're buried. They show that their layer,
and all that lies over it, is no older than they are.
Hearths, grain and bones are as old as their layer, so they also show that it,
and all that lies under it, is no newer than they are.
The mosaic holds no finds. To date it, you'll have to dig through it.
