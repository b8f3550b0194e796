// Merges the value combinations of a group of columns into categories.
//
// A row's *combination* is its values in the group, and its *context* is its values in the other
// inputs. Two combinations *conflict* if some context gives them different outcomes, and only
// those that don't may share a category.

import ./effort { Effort }
import ./node { table_cells }
import ./partition { Partition }

pub data Merge {
  categories: Partition,  // The category of each combination.
  rows_left: Int,  // How many different rows there are, once categories replace the combinations.
}

// The cells of the tables that would replace one of `column_count` inputs, if this merge's group of
// `group_size` were split off. It's none if that isn't a split.
pub fn Merge.cells_after(self, column_count: Int, group_size: Int) -> Int? {
  others = column_count - group_size
  combination_count = @categories.ids.size

  // A group with just one category doesn't matter at all, so it needs no table and no column.
  if @categories.count == 1 { return table_cells(@rows_left, others) }

  // Giving each combination a name of its own can make a table narrower, but it explains nothing.
  if @categories.count == combination_count { return none }

  table_cells(@rows_left, others + 1) + table_cells(combination_count, group_size)
}

// The outcomes that are known for a combination or a category, with each context at most once.
data Profile { combinations: List<Int>, entries: List<Entry> }
data Entry { context: Int, outcome: Int }

// What a category does in one context.
data Vote { category: Int, outcome: Int }

// No two rows may have both the same combination and the same context.
//
// If no case is unspecified, this finds the fewest categories. Otherwise that is graph coloring,
// and this is a heuristic. It first merges what is seen to agree, and only then what merely doesn't
// conflict, so that a guess can't get in the way of the evidence.
pub fn merge(
  combinations: Partition,
  contexts: Partition,
  outcomes: Partition,
  edit effort: Effort,
) -> Merge {
  var profiles =
    List.filled_by(combinations.count, id => Profile { combinations: [id], entries: [] })
  for row, id in combinations.ids {
    profiles[id].entries.push(Entry { context: contexts.ids[row], outcome: outcomes.ids[row] })
  }

  // A merged profile may agree with one that none of its parts shared a context with.
  loop {
    before = profiles.size
    profiles = merge_once(profiles, contexts.count, edit effort, needs_agreement: true)
    if profiles.size == before { break }
  }

  profiles = merge_once(profiles, contexts.count, edit effort, needs_agreement: false)

  var category_of = List.filled(combinations.count, 0)
  for category, profile in profiles {
    for id in profile.combinations { category_of[id] = category }
  }

  Merge {
    categories: Partition { ids: category_of, count: profiles.size },
    rows_left: profiles.sum(profile => profile.entries.size),
  }
}

// Adds each profile to the category that agrees with it in the most contexts and conflicts in
// none, or else starts a category with it. The fullest go first, as they're the hardest to
// misplace.
fn merge_once(
  take profiles: List<Profile>,
  context_count: Int,
  edit effort: Effort,
  needs_agreement: Bool,
) -> List<Profile> {
  effort.charge(:merge_profiles(profiles.sum(profile => profile.entries.size)))
  profiles.sort_by_int(profile => -profile.entries.size)

  var categories = List<Profile>(), votes = List.filled(context_count, List<Vote>())
  var by_outcomes = Map<List<Int>, Int>(), scores = List<Int>()
  for profile in profiles {
    // Profiles with no gaps come first, and conflict unless they're the same. So they're looked up.
    chosen = if profile.entries.size == context_count {
      by_outcomes.get_or_insert(profile.outcomes_by_context(), categories.size)
    } else {
      effort.charge(:compare_outcomes(profile.entries.sum(entry => votes[entry.context].size)))
      best_category(profile, votes, edit scores, needs_agreement) else categories.size
    }

    is_new = chosen == categories.size
    if is_new {
      categories.push(Profile { combinations: [], entries: [] })
      scores.push(0)
    }

    categories[chosen].combinations.extend(profile.combinations)
    if categories[chosen].entries.size == context_count { continue }
    for entry in profile.entries {
      if not is_new and votes[entry.context].any(vote => vote.category == chosen) { continue }
      votes[entry.context].push(Vote { category: chosen, outcome: entry.outcome })
      categories[chosen].entries.push(entry)
    }
  }

  categories
}

// This is only for a profile that has every context.
fn Profile.outcomes_by_context(self) -> List<Int> {
  var outcomes = List.filled(@entries.size, 0)
  for entry in @entries { outcomes[entry.context] = entry.outcome }
  outcomes
}

// `scores` has a zero for each category, before the call and after it. That way, the work is only
// for the categories that share a context with the profile. A tie goes to the earliest.
fn best_category(
  profile: Profile,
  votes: [List<Vote>],
  edit scores: List<Int>,
  needs_agreement: Bool,
) -> Int? {
  // A conflict costs more than all the other contexts together can make up, so a score never
  // returns to zero.
  conflict = -profile.entries.size
  var met = List<Int>()
  for entry in profile.entries {
    for vote in votes[entry.context] {
      if scores[vote.category] == 0 { met.push(vote.category) }
      scores[vote.category] += if vote.outcome == entry.outcome { 1 } else { conflict }
    }
  }

  var best = if needs_agreement { none } else { scores.find(0) }, best_score = 0
  for category in met {
    score = replace(edit scores[category], 0)
    if score > best_score or (score == best_score and best is some(tied) and category < tied) {
      best = category
      best_score = score
    }
  }

  best
}
