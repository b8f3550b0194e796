// The lenient merge's shortcut for long lists, which limits the profiles that look for a category.
//
// A *full search* compares one profile with every category, which takes up to one comparison for
// each entry in the list. If every profile of a long list had one, the time would grow with the
// square of its rows. A profile that does search still sees every category, or it might take a poor
// match for the best, and have its correct cases outvoted.
//
// Both figures here change answers, and README.md's limits for a long list come from them.

part of lenient

// A call of `merge_once` can afford as many full searches as this many comparisons would pay for.
const max_comparisons = 2_500_000

// However long the list is, it can afford this many. Where many profiles have outcomes in common,
// finding that one is a lookalike can cost as much as its search, so only half as many are sure of
// a turn. Those are README.md's 50 zones.
const min_full_searches = 100

// Every profile may search while there are up to `max_open_categories`. After that, only those at
// the positions in `lookalikes` may.
type Shortcut { max_open_categories: Int, lookalikes: Set<Int> }

// `profiles` are in the order in which they'll be merged, and have `entry_count` entries in all.
fn Shortcut.new(profiles: [Profile], entry_count: Int, edit effort: Effort) -> Shortcut {
  full_searches = max(max_comparisons.ceil_div(entry_count), min_full_searches)

  // Comparing every profile with one category costs as much as a full search does.
  max_open_categories = full_searches
  if profiles.size <= max_open_categories {
    return Shortcut { max_open_categories, lookalikes: Set() }
  }

  lookalikes = find_lookalikes(profiles, entry_count, full_searches, edit effort)
  Shortcut { max_open_categories, lookalikes }
}

fn Shortcut.lets_search(self, position: Int, category_count: Int) -> Bool {
  category_count <= @max_open_categories or @lookalikes.has(position)
}

// The positions of the profiles that agree with an earlier one in at least half of their contexts.
// This only compares tallies that agree, and stops once it has cost as much as `full_searches`. So
// it starts from the last, which have the fewest cases and are the likeliest to be odd.
fn find_lookalikes(
  profiles: [Profile],
  entry_count: Int,
  full_searches: Int,
  edit effort: Effort,
) -> Set<Int> {
  effort.charge(:index_outcomes(entry_count))
  var holders = Map<(Int, Int), List<Int>>()
  for position, profile in profiles {
    for entry in profile.entries {
      holders.get_or_insert((entry.context, entry.tally.outcome), []).push(position)
    }
  }

  var found = Set<Int>(), agreements = List.filled(profiles.size, 0), comparisons = 0
  for position, profile in reverse profiles {
    if comparisons > full_searches * entry_count { break }

    var met = List<Int>()
    for entry in profile.entries {
      edit earlier = holders[(entry.context, entry.tally.outcome)]
      _ = earlier.pop()
      met.extend(earlier)
    }

    for other in met { agreements[other] += 1 }
    if met.any(other => 2 * agreements[other] >= profile.entries.size) {
      found.add(position)
      comparisons += entry_count  // This pays for its full search.
    }

    for other in met { agreements[other] = 0 }
    comparisons += met.size
    effort.charge(:compare_outcomes(met.size))
  }

  found
}
