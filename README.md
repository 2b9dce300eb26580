# Dig Before the Builders

A game for the terminal. Builders have struck a mosaic, and you have thirty days, three diggers and
£300 to find out what happened here. The game invents a past of floors, pits, fires and rubbish.
You draw, sieve and remove its layers, and pay to date what you find. Removing a layer destroys it,
and there's no time to record everything. The final report works out what your records prove, and
sets that beside the true history.

## Playing

    stet build
    tmp/main             # a new site
    tmp/main --site 7    # the same site each time

The game begins with its instructions, and `help` repeats them. On site 7, try these lines:

    draw b, sieve b, remove b
    date 2
    notes
    finish

They record the fire at spot B before it's destroyed, and date its charred barley:

    Layer     Years AD     Not before         Not after          Pts
    107 fire  955 to 1045  #2 charred barley  #2 charred barley    7

## What's proved
- Removing takes the one layer that nothing covers at that spot, and records nothing.
- Only a layer that's uncovered and still in the ground can be drawn or give up its finds, and only
  a bagged find can be dated. No record is ever lost.
- The report's findings include only layers that were drawn or had a find dated.
- Each of their date ranges follows from the records: it holds in every history that agrees with
  the drawings and the lab results. It also contains the true year.
- Each job uses one of the 90 digger-days, the lab is paid from the one grant and never on credit,
  and a refused job or dating changes nothing.

## What's checked as it runs
As a site is invented, each layer is checked to be no older than those before it, and to hold only
finds that it could have held. The proof about true years rests on that.

## What's only tested
- That each range is as narrow as the records allow, against a simple model.
- The points, the pictures, the reading of orders, and that the findings are printed faithfully.
  test/run.sh checks the printed ranges against the printed years on 100 sites.
- That a mosaic shows on the first day, and can be dated to a century within the days and the grant.
- That careful digging beats treasure hunting, by playing whole games in several styles.
