# Notes

## Open questions about the spec

None.

## Rules that must always hold

1. Nobody is billed twice for a cell, however many scenes, polygons or orders of theirs overlap it.
   That goes for later nights too, if they're given the new holdings.
2. A cell is only billed for the newest acceptable scene that shows it clear. If there's none, it
   isn't billed.
3. Nobody is billed for ground that they already own, or that they didn't order.
4. Billed, already owned and unfilled cells add up exactly to the order's cell count.
5. Each patch with a billed cell costs its price or the minimum, whichever is more, and any other
   costs nothing.
6. The charges by scene add up to the order's total, to the cent, and none is negative.
7. Cloud and owned ground never split a patch, and a bill never has more patches than its order has
   polygons.

## Other rules

- A holding is ground, and not a scene of it. A cell that a customer holds is never billed to them
  again, even for a newer scene or a wider license. To sell ground again on a later night, leave its
  holding out of that night's input.
- Orders are priced in the order listed, so a customer's first order pays for ground that theirs
  share, and the later ones count it as already owned. Two customers both pay for the same ground.
- An owned cell counts as already owned even if no scene could fill it.
- Of scenes from the same day, the sharper wins, and then the one whose id sorts first.
- A scene dated after the night is never acceptable.
- An order's `earliest`, `latest` and `max_resolution_m` each accept a scene that's right on them.
- A tier's rate covers only the area inside it.
- Tiers go by one order's billed area. A customer's orders aren't added together, and patches don't
  join across orders or nights.
- The price of one scene's cells in one patch is rounded to the cent, with half a cent rounded up,
  even where that comes to nothing.
- The minimum is an amount, and is compared with a patch's price after every multiplier.
- A patch's scenes share its top-up by their numbers of billed cells. Spare cents go to the shares
  that lost most in rounding, and then to the preferred scene.
- An order with no billed cells costs nothing.
- Billed ground is owned from then on, even if it cost nothing.
- A cell whose center is right on an edge belongs to the polygon on the edge's right, toward larger x.
- A polygon that overlaps itself covers the overlap. To make a hole, trace it the other way round
  within the same outline, and close both rings by repeating their first corners.
- Ids, customers and licenses are compared exactly, including their case.
- One mistake refuses the whole night, and no bills are returned, since leaving an order out could
  change what that customer's later orders pay. The mistakes are an unknown or missing field, a
  repeated scene or order id, a license with no price, and an area in m² or an amount in cents that
  doesn't fit in 63 bits. So is a scene whose multipliers would bring the whole of an order that it
  supplies to more than about 10^20 cents, at any step.
- An order over `max_order_rows` refuses the whole night too. A row counts each time that one of its
  outlines climbs through it, so a U counts nearly twice its height.
- There's no other limit on a night's size, so enough clouds, holdings or orders can use up the
  memory.
- Amounts have 2 decimal places, multipliers 4, resolutions 3 and tier areas 6. More are refused.
