# Notes

## Open questions about the spec

None.

## Rules that must always hold

1. No cell is twice in one bill, however many scenes, polygons or holdings overlap it. Nobody is
   billed again for the same cell of the same scene, tonight or on a later night that has the new
   holdings, unless the license is wider than any they hold for it. Then its multiplier is only the
   difference.
2. A cell is only billed for the newest acceptable scene that shows it clear. If there's none, it
   isn't billed.
3. Nobody is billed for a cell that they didn't order, or where a holding serves their order, except
   that a refresh order may replace a held image with another scene that's newer, or is sharper and
   from the same day. An order that's repeated in the same night bills nothing, even a refresh
   order.
4. Billed, already owned and unfilled cells add up exactly to the order's cell count.
5. Each patch with a billed cell costs its price or the minimum, whichever is more, and any other
   costs nothing.
6. The charges add up to the order's total, to the cent, and none is negative.
7. Cloud and owned ground never split a patch, and a bill never has more patches than its order has
   polygons.
8. After a refresh order, wherever an acceptable scene shows an ordered cell clear, the customer
   holds imagery that serves the order and is at least as new, or has a holding with no image.
9. A holding that gives its cell size is never read in cells of another size, and every new holding
   gives it.

## Other rules

- A holding with no image is ground, and serves every order of its customer. One with an image
  serves an order that would accept a scene of that date and resolution tonight, and whose license
  isn't wider. Its scene needn't be among tonight's.
- One license is wider than another if its multiplier is larger on tonight's price list, whatever
  they cost when the image was bought.
- Without `refresh`, a cell is already owned exactly if a holding that serves the order covers it,
  even if there's a newer scene, or none.
- With `refresh`, that holding must also have no image, or an image that's dated after the cell's
  scene, or is from the same day and at least as sharp. So the very scene that's held is only sold
  as an upgrade. If the cell has no scene, any holding that serves will do. The cell's scene is its
  newest acceptable clear one, and an older one is never sold in its place.
- `refresh` is `true` or `false`, and `false` if it's left out. Anything else, even `null`, refuses
  the whole night.
- A billed cell is an upgrade if the customer holds it in the scene that it's billed for, by id.
  It's upgraded from the widest license that they hold for that cell and scene, and of equally wide
  ones, the one whose name sorts first. Holding another scene earns nothing off.
- Upgraded cells are billed cells, for the counts, tiers, patches and minimums.
- A scene's full-price charge comes first, and then its upgrades by license name.
- Orders are priced in the order listed, and a customer's later orders count the earlier charges as
  held. Two customers both pay for the same ground.
- Of scenes from the same day, the sharper wins, and then the one whose id sorts first.
- A scene dated after the night is never acceptable.
- An order's `earliest`, `latest` and `max_resolution_m` each accept a scene that's right on them.
- A tier's rate covers only the area inside it.
- Tiers go by one order's billed area. A customer's orders aren't added together, and patches don't
  join across orders or nights.
- The price of one charge's cells in one patch is rounded to the cent, with half a cent rounded up,
  even where that comes to nothing.
- The minimum is an amount, and is compared with a patch's price after every multiplier.
- A patch's charges share its top-up by their numbers of billed cells. Spare cents go to the shares
  that lost most in rounding, and then to the earlier charge.
- An order with no billed cells costs nothing.
- Each charge is a new holding, of its scene under the order's license, even if it cost nothing.
- A cell whose center is right on an edge belongs to the polygon on the edge's right, toward larger x.
- A polygon that overlaps itself covers the overlap. To make a hole, trace it the other way round
  within the same outline, and close both rings by repeating their first corners.
- Ids, customers and licenses are compared exactly, including their case.
- One mistake refuses the whole night, and no bills are returned, since leaving an order out could
  change what that customer's later orders pay. The mistakes are an unknown or missing field, a
  repeated scene or order id, a license with no price, and an area in m² or an amount in cents that
  doesn't fit in 63 bits. So is a scene whose multipliers would bring the whole of an order that it
  supplies to more than about 10^20 cents, at any step.
- An image refuses the whole night too, if its license has no price, or it has the id of one of
  tonight's scenes with another date or resolution. That's so even if its customer has no order.
- A holding's `cell_size_m` of `null` is the same as none, as it is for its `image`.
- An order over `max_order_rows` refuses the whole night too. A row counts each time that one of its
  outlines climbs through it, so a U counts nearly twice its height.
- There's no other limit on a night's size, so enough clouds, holdings or orders can use up the
  memory.
- Amounts have 2 decimal places, multipliers 4, resolutions 3 and tier areas 6. More are refused.
