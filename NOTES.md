# Notes

## Open questions
- **Is there an order within a layer?** The spec only says "layer order". A layer's cartons are
  stacked in the order that they're listed, which satisfies both readings.
- **Should a stopped run be resumed?** The spec doesn't ask for it. Every run starts with empty
  lanes, loop and pallets, and ends by saying where each carton is.

## Rules that must always hold
1. Each pallet gets exactly the products that I listed, in my order.
2. No lane, and not the loop, ever holds more cartons than it has room for.
3. Every carton is in exactly one place, and the two robots are never sent for the same one.
4. A confirmation that's lost, late or repeated never gets a carton moved or placed twice.
5. Cartons go around again only when neither robot can proceed, and then as few as will free a
   needed carton. If no diversion can, I'm told.
6. Once I say stop, no new move starts, and the moves underway are seen through.
