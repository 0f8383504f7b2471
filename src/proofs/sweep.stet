// Why no two crowns of a field count the same cell.
part of sweep

spec fn count_at(seeds: [Seed], floor: Int) -> Int { seeds.count(seed => seed.floor == floor) }
spec fn count_below(seeds: [Seed], floor: Int) -> Int { seeds.count(seed => seed.floor < floor) }

// A seed's place from 1, if they were sorted by their floors.
spec fn rank(seeds: [Seed], index: Int) -> Int {
  require 0 <= index < seeds.size

  floor = seeds[index].floor
  1 + count_below(seeds, floor) + count_at(seeds[..index], floor)
}

proof fn floors_add_up(seeds: [Seed], floor: Int) {
  claim count_below(seeds, floor + 1) == count_below(seeds, floor) + count_at(seeds, floor)
}

proof fn lower_floor_goes_first(seeds: [Seed], low: Int, high: Int) {
  require 0 <= low < seeds.size, 0 <= high < seeds.size, seeds[low].floor < seeds[high].floor
  claim rank(seeds, low) < rank(seeds, high)

  floor = seeds[low].floor
  floors_add_up(seeds, floor)
}

proof fn ranks_differ(seeds: [Seed], i: Int, j: Int) {
  require 0 <= i < j < seeds.size
  claim rank(seeds, i) != rank(seeds, j)

  if seeds[i].floor < seeds[j].floor {
    lower_floor_goes_first(seeds, i, j)
  } else if seeds[i].floor == seeds[j].floor {
    prove seeds[..j] == seeds[..i] + [seeds[i]] + seeds[i + 1..j]
  }
}

// No owner has counted more than its own cells.
spec fn count_only(counts: [Int], owners: [Owner]) -> Bool {
  every owner, count in counts { count <= owners.count(each => each == owner) }
}

spec fn is_one_run(owners: [Owner], first: Int, last: Int) -> Bool {
  every i in first..last { owners.get(i) == owners.get(i + 1) }
}

proof fn run_is_counted(before: [Int], after: [Int], owners: [Owner], start: Int, last: Int) {
  require 0 <= start <= last < owners.size, is_one_run(owners, start + 1, last)
  require count_only(before, owners[..start + 1]), 0 <= owners[last] < before.size
  require after == before.with_item_at(owners[last], before[owners[last]] + last - start)
  claim count_only(after, owners[..last + 1])
}
