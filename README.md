# treetops

Picks individual trees out of a forest height map, and reports the tall crowns and canopy gaps along
each survey line.
