// Merges the value combinations of a group of columns even if a few cases disagree. Those cases are
// *outvoted*, since a category takes the commonest outcome in each context.
//
// merge.stet explains the other terms. Here each row is a case of the original, so several rows may
// have the same combination and context.

part shortcut

import ./effort { Effort }
import ./merge { Merge, merge }
import ./partition { Partition }
import ./tally { Tally, tally_outcomes }

// At each level of leniency, two categories may merge if at most one in this many of the cases that
// they can compare is outvoted. The last level takes any merge.
pub const levels: List<Int> = [32, 16, 8, 4, 2, 1]

pub data LenientMerge {
  merged: Merge,
  // How many cases the merge outvotes. With three outcomes or more, it's an estimate.
  outvoted: Int,
}

// The votes of a category's cases, with each context at most once.
data Profile { combinations: List<Int>, entries: List<Entry> }
data Entry { context: Int, tally: Tally }

// Where a category keeps its entry for one context.
data Seat { category: Int, at: Int }

// How many cases two profiles can compare, and how many of those a merge would outvote.
data Clash { compared: Int = 0, outvoted: Int = 0 }

// Returns a merge for each of the first `level_count` levels. Each goes on from the one before, so
// `budget`, which is how many cases may be outvoted, goes to the most convincing merges.
pub fn merge_leniently(
  combinations: Partition,
  contexts: Partition,
  outcomes: Partition,
  level_count: Int,
  budget: Int,
  edit effort: Effort,
) -> List<LenientMerge> {
  var profiles = merge_strictly(combinations, contexts, outcomes, edit effort)
  var merges = List<LenientMerge>(), budget_left = budget
  for one_in in levels[..level_count] {
    while not effort.is_spent() {
      before = profiles.size
      profiles = merge_once(profiles, contexts.count, one_in, edit budget_left, edit effort)
      if profiles.size == before { break }
    }

    var ids = List.filled(combinations.count, 0)
    for category, profile in profiles {
      for id in profile.combinations { ids[id] = category }
    }

    merged = Merge {
      categories: Partition { ids, count: profiles.size },
      rows_left: profiles.sum(profile => profile.entries.size),
    }

    merges.push(LenientMerge { merged, outvoted: budget - budget_left })
  }

  merges
}

// Merges the combinations whose commonest outcomes never conflict.
fn merge_strictly(
  combinations: Partition,
  contexts: Partition,
  outcomes: Partition,
  edit effort: Effort,
) -> List<Profile> {
  effort.charge(:tally_profiles(outcomes.ids.size))
  pairs = combinations.refined_by(contexts)
  rows = pairs.first_rows()
  commonest = tally_outcomes(pairs, outcomes).map(tally => tally.outcome)
  merged = merge(
    combinations.select(rows),
    contexts.select(rows),
    Partition { ids: commonest, count: outcomes.count },
    edit effort,
  )

  categories = merged.categories.select(combinations.ids)

  var profiles = List.filled(categories.count, Profile { combinations: [], entries: [] })
  for row in combinations.first_rows() {
    profiles[categories.ids[row]].combinations.push(combinations.ids[row])
  }

  rows_left = categories.refined_by(contexts)
  tallies = tally_outcomes(rows_left, outcomes)
  for id, row in rows_left.first_rows() {
    profiles[categories.ids[row]].entries.push(Entry {
      context: contexts.ids[row],
      tally: tallies[id],
    })
  }

  profiles
}

// Adds each profile to the category that it clashes with least, or else starts a category with it.
// Those with the most cases go first, as they're the likeliest to show the rule.
fn merge_once(
  take profiles: List<Profile>,
  context_count: Int,
  one_in: Int,
  edit budget: Int,
  edit effort: Effort,
) -> List<Profile> {
  profiles.sort_by_int(profile => -profile.entries.sum(entry => entry.tally.cases))
  entry_count = max(profiles.sum(profile => profile.entries.size), 1)
  shortcut = Shortcut(profiles, entry_count, edit effort)
  effort.charge(:merge_tallied_profiles(entry_count))

  var categories = Categories { seats: List.filled(context_count, List<Seat>()) }
  for position, profile in take profiles {
    if shortcut.lets_search(position, categories.profiles.size)
        and categories.closest_to(profile, one_in, budget, edit effort)
          is some((chosen, outvoted)) {
      budget -= outvoted
      categories.add_to(chosen, profile)
    } else {
      categories.start_with(profile)
    }
  }

  categories.profiles
}

// The categories that `merge_once` has made so far.
type Categories {
  profiles: List<Profile> = [],
  seats: List<List<Seat>>,    // For each context, the categories that have an entry for it.
  clashes: List<Clash> = [],  // One for each category, and empty except during `closest_to`.
}

fn Categories.start_with(edit self, take profile: Profile) {
  for at, entry in profile.entries {
    @seats[entry.context].push(Seat { category: @profiles.size, at })
  }

  @profiles.push(profile)
  @clashes.push(Clash {})
}

fn Categories.add_to(edit self, chosen: Int, profile: Profile) {
  edit category = @profiles[chosen]
  category.combinations.extend(profile.combinations)
  for entry in profile.entries {
    if @seats[entry.context].first_where(seat => seat.category == chosen) is some(seat) {
      category.entries[seat.at].tally.add(entry.tally)
    } else {
      @seats[entry.context].push(Seat { category: chosen, at: category.entries.size })
      category.entries.push(entry)
    }
  }
}

// Returns the category, and how many cases joining it would outvote.
fn Categories.closest_to(
  edit self,
  profile: Profile,
  one_in: Int,
  budget: Int,
  edit effort: Effort,
) -> (Int, Int)? {
  var met = List<Int>()
  for entry in profile.entries {
    effort.charge(:compare_tallies(@seats[entry.context].size))
    for seat in @seats[entry.context] {
      other = @profiles[seat.category].entries[seat.at].tally
      edit clash = @clashes[seat.category]
      if clash.compared == 0 { met.push(seat.category) }
      clash.compared += min(entry.tally.cases, other.cases)
      clash.outvoted += entry.tally.outvoted_with(other)
    }
  }

  var closest: Int? = none, mildest = Clash {}
  for category in met {
    clash = replace(edit @clashes[category], Clash {})
    is_allowed = clash.outvoted <= budget and clash.outvoted * one_in <= clash.compared
    if is_allowed and (closest is none or clash.is_milder_than(mildest)) {
      closest = category
      mildest = clash
    }
  }

  (try closest, mildest.outvoted)
}

// Whether it outvotes a smaller share of its cases, or the same share of more.
fn Clash.is_milder_than(self, other: Clash) -> Bool {
  (@outvoted * other.compared, other.compared) < (other.outvoted * @compared, @compared)
}
