// Merges the value combinations of a group of columns into categories.
//
// A row's *combination* is its values in the group, and its *context* is its values in the other
// inputs. Two combinations *conflict* if some context gives them different outcomes, and only
// those that don't may share a category.

import ./partition { Partition }

pub data Merge {
  categories: Partition,  // The category of each row.
  rows_left: Int,  // How many different rows there are, once categories replace the combinations.
}

// The outcomes that are known for a combination or a category, with each context at most once.
data Profile { combinations: List<Int>, entries: List<Entry> }
data Entry { context: Int, outcome: Int }

// What a category does in one context.
data Vote { category: Int, outcome: Int }

// No two rows may have both the same combination and the same context.
//
// If no case is unspecified, this finds the fewest categories. Otherwise that is graph coloring,
// and this is a heuristic. It first merges what is seen to agree, and only then what merely doesn't
// conflict, so that a guess can't get in the way of the evidence.
pub fn merge(combinations: Partition, contexts: Partition, outcomes: Partition) -> Merge {
  var profiles =
    List.filled_by(combinations.count, id => Profile { combinations: [id], entries: [] })
  for row, id in combinations.ids {
    profiles[id].entries.push(Entry { context: contexts.ids[row], outcome: outcomes.ids[row] })
  }

  // A merged profile may agree with one that none of its parts shared a context with.
  loop {
    before = profiles.size
    profiles = merge_once(profiles, contexts.count, least_agreement: 1)
    if profiles.size == before { break }
  }

  profiles = merge_once(profiles, contexts.count, least_agreement: 0)

  var category_of = List.filled(combinations.count, 0)
  for category, profile in profiles {
    for id in profile.combinations { category_of[id] = category }
  }

  Merge {
    categories: Partition {
      ids: combinations.ids.map(id => category_of[id]),
      count: profiles.size,
    },
    rows_left: profiles.sum(profile => profile.entries.size),
  }
}

// Adds each profile to the category that agrees with it in the most contexts and conflicts in
// none, or else starts a category with it. The fullest go first, as they're the hardest to
// misplace.
fn merge_once(
  take profiles: List<Profile>,
  context_count: Int,
  least_agreement: Int,
) -> List<Profile> {
  profiles.sort_by_int(profile => -profile.entries.size)

  var categories = List<Profile>(), votes = List.filled(context_count, List<Vote>())
  for profile in profiles {
    chosen = best_category(profile, votes, categories.size, least_agreement) else categories.size
    if chosen == categories.size { categories.push(Profile { combinations: [], entries: [] }) }

    categories[chosen].combinations.extend(profile.combinations)
    for entry in profile.entries {
      if votes[entry.context].any(vote => vote.category == chosen) { continue }
      votes[entry.context].push(Vote { category: chosen, outcome: entry.outcome })
      categories[chosen].entries.push(entry)
    }
  }

  categories
}

fn best_category(
  profile: Profile,
  votes: [List<Vote>],
  category_count: Int,
  least_agreement: Int,
) -> Int? {
  // A conflict costs more than all the other contexts together can make up.
  conflict = -profile.entries.size
  var scores = List.filled(category_count, 0)
  for entry in profile.entries {
    for vote in votes[entry.context] {
      scores[vote.category] += if vote.outcome == entry.outcome { 1 } else { conflict }
    }
  }

  best = try scores.find_max_by(score => score)
  if scores[best] >= least_agreement { best } else { none }
}
