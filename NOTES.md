# Notes

## Open questions
- **Are two peaks of exactly the same height one tree?** Only if cells of that height join them, at
  a side or a corner. With a dip between them they're two trees, even inside each other's window,
  since neither has a higher cell there and they aren't one flat top.
- **Should a crown take in a small bump that isn't a treetop?** The spec says downhill, so a crown
  goes around a bump and never climbs it. The bump's cap is then in no crown, and crown areas are
  low on a rough canopy. More smoothing leaves fewer bumps.
- **What are near, tall and a gap?** The spec gives no numbers, so each is an option. The defaults
  are 25 m from the line, 30 m high, and at least 10 m² that's lower than 5 m.

## Rules that must always hold
1. A treetop has no higher cell within its own window, and a taller tree never has a narrower one.
2. A flat top counts as one tree.
3. The list of tops matches a plain search exactly.
4. Each canopy cell belongs to at most one crown, and a crown only runs downhill from its top.
5. A gap's outline encloses exactly its cells, and ground with no data is never called a gap.
6. Every tree and gap near a line is listed for it once, and nothing farther away is.
7. A map with too few heights, too many or an unreadable one is refused.
