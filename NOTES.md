# Notes

## Rules that must always hold

1. No cell is twice in one bill, however many scenes, polygons or holdings overlap it. Nobody is
   billed again for the same cell of the same scene, tonight or on a later night that has the new
   holdings, unless the license is wider than any they hold for it. Then its multiplier is only the
   difference.
2. A cell is only billed for the newest acceptable scene that shows it clear. If there's none, it
   isn't billed.
3. Nobody is billed for a cell that they didn't order, or where a holding serves their order, except
   that a refresh order may replace a held image with another scene that's newer, or is sharper and
   from the same day. An order that's repeated in the same night bills nothing, even a refresh
   order.
4. Billed, already owned and unfilled cells add up exactly to the order's cell count.
5. Each patch with a billed cell costs its price or the minimum, whichever is more, and any other
   costs nothing.
6. The charges add up to the order's total, to the cent, and none is negative.
7. Cloud and owned ground never split a patch, and a bill never has more patches than its order has
   polygons.
8. After a refresh order, wherever an acceptable scene shows an ordered cell clear, the customer
   holds imagery that serves the order and is at least as new, or has a holding with no image.
9. A holding that gives its cell size is never read in cells of another size, and every new holding
   gives it.

## Other rules

These are the ones that neither SPEC.md nor README.md gives.

- Orders are priced in the order listed, and each has its own tiers and patches. A customer's orders
  aren't added together, and two customers both pay for the same ground.
- An order's `earliest`, `latest` and `max_resolution_m` each accept a scene that's right on them.
- A held image's scene needn't be among tonight's.
- The price of one charge's cells in one patch is rounded to the cent, with half a cent rounded up,
  even where that comes to nothing. A top-up's spare cents go to the shares that lost most in
  rounding, and then to the earlier charge.
- A cell whose center is right on an edge belongs to the polygon on the edge's right, toward larger x.
- A polygon that overlaps itself covers the overlap. To make a hole, trace it the other way round
  within the same outline, and close both rings by repeating their first corners.
- Ids, customers and licenses are compared exactly, including their case.
- One mistake refuses the whole night, and no bills are returned, since leaving an order out could
  change what that customer's later orders pay. A holding's mistake does so even if its customer has
  no order.
- An unknown or missing field is a mistake, and so is a `refresh` that isn't `true` or `false`, even
  `null`. A holding's `image` or `cell_size_m` of `null` is the same as none.
- Amounts have 2 decimal places, multipliers 4, resolutions 3 and tier areas 6. More are refused.
- An order is too large if its billed area in m² or an amount in cents doesn't fit in 63 bits, or if
  one of its scenes' multipliers would bring the whole order to more than about 10^20 cents, at any
  step.
- For `max_order_rows`, a row counts each time that one of an order's outlines climbs through it, so
  a U counts nearly twice its height. There's no other limit on a night's size, so enough clouds,
  holdings or orders can use up the memory.
