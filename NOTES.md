# Notes

## Open questions about the spec

1. **Does a customer own ground, or a scene of it?** The spec says both "previously licensed ground"
   and "imagery the customer already owns". Here it's ground: a cell that a customer holds is never
   billed to them again, even for a newer scene or a wider license. So a second order for the same
   ground, as for a before-and-after pair, comes back as already owned. To sell ground again on a
   later night, leave its holding out of that night's input.
2. **Is a patch a piece of what's billed, or of what was ordered?** Here it's a piece of what's
   billed. So if a cloud or a holding cuts an order in two, each half has a minimum, and a cloudy
   order can cost more than a clear one. **It can cost far more.** Take the example's prices with
   10 m cells. The triangle (0, 0), (1000, 0), (1000, 334) costs 167.00. If the customer already
   holds the same triangle up to (1000, 333), the sliver that's left falls into 334 patches, and
   costs 8,350.00. One minimum for each piece of what was ordered would make that 25.00.
3. **Is the minimum an amount or an area?** Here it's an amount, compared with the patch's price
   after every multiplier.
4. **Does a tier's rate cover the whole order, or only the area inside the tier?** Here only the
   area inside it, so that the base price never drops as the area grows.
5. **Is a price rounded for each patch, or once for each scene?** Here for each scene in each patch.
   So with a minimum of 0, patches that are worth under half a cent are free, however many there
   are: 10,000 of them, worth 40.00 together, cost 0.00.
6. **Should one bad order hold up the others?** Here it refuses the whole night. The alternative is
   to bill the rest, and list the orders that were refused.
7. **How large can a real order be?** The spec gives no size. Here one over 20 million rows is taken
   for a mistake, unless the night raises `max_order_rows`. Nothing limits clouds, holdings or the
   night as a whole, so a small file can still use up the memory: 200 stripes of cloud across an
   order 100,000 rows tall take 2 GB, and so do 40 orders of a million rows each. A limit on those
   would stop that, but could refuse a real night.

## Rules that must always hold

1. Nobody is billed twice for a cell, however many scenes, polygons or orders of theirs overlap it.
   That goes for later nights too, if they're given the new holdings.
2. A cell is only billed for the newest acceptable scene that shows it clear. If there's none, it
   isn't billed.
3. Nobody is billed for ground that they already own, or that they didn't order.
4. Billed, already owned and unfilled cells add up exactly to the order's cell count.
5. Each patch costs its price or the minimum, whichever is more.
6. The charges by scene add up to the order's total, to the cent, and none is negative.

## Other rules

- Orders are priced in the order listed, so a customer's first order pays for ground that theirs
  share, and the later ones count it as already owned. Two customers both pay for the same ground.
- An owned cell counts as already owned even if no scene could fill it.
- Of scenes from the same day, the sharper wins, and then the one whose id sorts first.
- A scene dated after the night is never acceptable.
- An order's `earliest`, `latest` and `max_resolution_m` each accept a scene that's right on them.
- Tiers go by one order's billed area. A customer's orders aren't added together, and patches don't
  join across orders.
- The price of one scene's cells in one patch is rounded to the cent, with half a cent rounded up.
- A patch's scenes share its top-up by their numbers of cells. Spare cents go to the shares that lost
  most in rounding, and then to the preferred scene.
- An order with no billed cells costs nothing.
- Billed ground is owned from then on, even if it cost nothing.
- A cell whose center is right on an edge belongs to the polygon on the edge's right, toward larger x.
- A polygon that overlaps itself covers the overlap. To make a hole, trace it the other way round
  within the same outline, and close both rings by repeating their first corners.
- Ids, customers and licenses are compared exactly, including their case.
- One mistake refuses the whole night, and no bills are returned: an unknown or missing field, a
  repeated scene or order id, a license with no price, or an area in m² or an amount in cents that
  doesn't fit in 63 bits. So does a scene whose multipliers would bring the whole of an order that
  it supplies to more than about 10^20 cents, at any step.
- An order over `max_order_rows` refuses the whole night too. A row counts each time that one of its
  outlines climbs through it, so a U counts nearly twice its height.
- Amounts have 2 decimal places, multipliers 4, resolutions 3 and tier areas 6. More are refused.
