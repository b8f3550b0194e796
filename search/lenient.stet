// Merges the value combinations of a group of columns even if a few cases disagree. Those cases are
// *outvoted*, since a category takes the commonest outcome in each context.
//
// merge.stet explains the other terms. Here each row is a case of the original, so several rows may
// have the same combination and context.

import ./effort { Effort }
import ./merge { merge }
import ./partition { Partition }
import ./tally { Tally, tally_outcomes }

// At each level of leniency, two categories may merge if at most one in this many of the cases that
// they can compare is outvoted. The last level takes any merge.
pub const levels: List<Int> = [32, 16, 8, 4, 2, 1]

// A table with many thousands of categories would take time in the square of its rows. So where a
// pass would compare more tallies than this, only the likeliest profiles look for a category to
// join. Each of those still sees every category, or it might take a poor match for the best, and
// have its correct cases outvoted.
const max_comparisons = 2_500_000

// However large the table is, a pass has time for this many profiles to see every category.
const min_searches = 100

pub data LenientMerge {
  categories: Partition,  // The category of each combination.
  rows_left: Int,
  // How many cases the merge outvotes. With three outcomes or more, it's an estimate.
  outvoted: Int,
}

// The votes of a category's cases, with each context at most once.
data Profile { combinations: List<Int>, entries: List<Entry> }
data Entry { context: Int, tally: Tally }

// Where a category keeps its entry for one context.
data Seat { category: Int, at: Int }

// How many cases two profiles can compare, and how many of those a merge would outvote.
data Clash { compared: Int = 0, outvoted: Int = 0 }

// Returns a merge for each of the first `level_count` levels. Each goes on from the one before, so
// `budget`, which is how many cases may be outvoted, goes to the most convincing merges.
pub fn merge_leniently(
  combinations: Partition,
  contexts: Partition,
  outcomes: Partition,
  level_count: Int,
  budget: Int,
  edit effort: Effort,
) -> List<LenientMerge> {
  var profiles = merge_strictly(combinations, contexts, outcomes, edit effort)
  var merges = List<LenientMerge>(), budget_left = budget
  for one_in in levels[..level_count] {
    while not effort.is_spent() {
      before = profiles.size
      profiles = merge_once(profiles, contexts.count, one_in, edit budget_left, edit effort)
      if profiles.size == before { break }
    }

    var ids = List.filled(combinations.count, 0)
    for category, profile in profiles {
      for id in profile.combinations { ids[id] = category }
    }

    merges.push(LenientMerge {
      categories: Partition { ids, count: profiles.size },
      rows_left: profiles.sum(profile => profile.entries.size),
      outvoted: budget - budget_left,
    })
  }

  merges
}

// Merges the combinations whose commonest outcomes never conflict.
fn merge_strictly(
  combinations: Partition,
  contexts: Partition,
  outcomes: Partition,
  edit effort: Effort,
) -> List<Profile> {
  effort.charge(:tally_profiles(outcomes.ids.size))
  pairs = combinations.refined_by(contexts)
  rows = pairs.first_rows()
  commonest = tally_outcomes(pairs, outcomes).map(tally => tally.outcome)
  merged = merge(
    combinations.select(rows),
    contexts.select(rows),
    Partition { ids: commonest, count: outcomes.count },
    edit effort,
  )

  categories = merged.categories.select(pairs.ids)

  var profiles = List.filled(categories.count, Profile { combinations: [], entries: [] })
  for row in combinations.first_rows() {
    profiles[categories.ids[row]].combinations.push(combinations.ids[row])
  }

  rows_left = categories.refined_by(contexts)
  tallies = tally_outcomes(rows_left, outcomes)
  for id, row in rows_left.first_rows() {
    profiles[categories.ids[row]].entries.push(Entry {
      context: contexts.ids[row],
      tally: tallies[id],
    })
  }

  profiles
}

// Adds each profile to the category that it clashes with least, or else starts a category with it.
// Those with the most cases go first, as they're the likeliest to show the rule.
fn merge_once(
  take profiles: List<Profile>,
  context_count: Int,
  one_in: Int,
  edit budget: Int,
  edit effort: Effort,
) -> List<Profile> {
  profiles.sort_by_int(profile => -profile.entries.sum(entry => entry.tally.cases))
  entry_count = max(profiles.sum(profile => profile.entries.size), 1)
  few = max(max_comparisons.ceil_div(entry_count), min_searches)
  likeliest = if profiles.size > few {
    lookalikes(profiles, entry_count, few, edit effort)
  } else {
    Set()
  }

  effort.charge(:merge_tallied_profiles(entry_count))

  var categories = List<Profile>(), seats = List.filled(context_count, List<Seat>())
  var clashes = List.filled(profiles.size, Clash {})
  for position, profile in take profiles {
    if (categories.size <= few or likeliest.has(position))
        and closest_category(profile, categories, seats, edit clashes, one_in, budget, edit effort)
          is some((chosen, outvoted)) {
      budget -= outvoted
      edit category = categories[chosen]
      category.combinations.extend(profile.combinations)
      for entry in profile.entries {
        if seats[entry.context].first_where(seat => seat.category == chosen) is some(seat) {
          category.entries[seat.at].tally.add(entry.tally)
        } else {
          seats[entry.context].push(Seat { category: chosen, at: category.entries.size })
          category.entries.push(entry)
        }
      }
    } else {
      for at, entry in profile.entries {
        seats[entry.context].push(Seat { category: categories.size, at })
      }

      categories.push(profile)
    }
  }

  categories
}

// The positions of the profiles that agree with an earlier one in at least half of their contexts.
// This only compares tallies that agree, and stops once it has cost as much as that many `searches`
// of every category. So it starts from the last, which have the fewest cases and are the likeliest
// to be odd.
fn lookalikes(
  profiles: [Profile],
  entry_count: Int,
  searches: Int,
  edit effort: Effort,
) -> Set<Int> {
  effort.charge(:index_outcomes(entry_count))
  var holders = Map<(Int, Int), List<Int>>()
  for position, profile in profiles {
    for entry in profile.entries {
      holders.get_or_insert((entry.context, entry.tally.outcome), []).push(position)
    }
  }

  var found = Set<Int>(), agreements = List.filled(profiles.size, 0), comparisons = 0
  for position, profile in reverse profiles {
    if comparisons > searches * entry_count { break }

    var met = List<Int>()
    for entry in profile.entries {
      edit earlier = holders[(entry.context, entry.tally.outcome)]
      _ = earlier.pop()
      met.extend(earlier)
    }

    for other in met { agreements[other] += 1 }
    if met.any(other => 2 * agreements[other] >= profile.entries.size) {
      found.add(position)
      comparisons += entry_count  // It will be compared with every category.
    }

    for other in met { agreements[other] = 0 }
    comparisons += met.size
    effort.charge(:compare_outcomes(met.size))
  }

  found
}

// Returns the category, and how many cases joining it would outvote. `clashes` has an empty clash
// for each category, before the call and after it.
fn closest_category(
  profile: Profile,
  categories: [Profile],
  seats: [List<Seat>],
  edit clashes: List<Clash>,
  one_in: Int,
  budget: Int,
  edit effort: Effort,
) -> (Int, Int)? {
  var met = List<Int>()
  for entry in profile.entries {
    effort.charge(:compare_tallies(seats[entry.context].size))
    for seat in seats[entry.context] {
      other = categories[seat.category].entries[seat.at].tally
      edit clash = clashes[seat.category]
      if clash.compared == 0 { met.push(seat.category) }
      clash.compared += min(entry.tally.cases, other.cases)
      clash.outvoted += entry.tally.outvoted_with(other)
    }
  }

  var closest: Int? = none, mildest = Clash {}
  for category in met {
    clash = replace(edit clashes[category], Clash {})
    is_allowed = clash.outvoted <= budget and clash.outvoted * one_in <= clash.compared
    if is_allowed and (closest is none or clash.is_milder_than(mildest)) {
      closest = category
      mildest = clash
    }
  }

  (try closest, mildest.outvoted)
}

// Whether it outvotes a smaller share of its cases, or the same share of more.
fn Clash.is_milder_than(self, other: Clash) -> Bool {
  (@outvoted * other.compared, other.compared) < (other.outvoted * @compared, @compared)
}
