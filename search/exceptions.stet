// Chooses which cases to set aside as exceptions. Each round looks for suspects among the cases
// that are left, and splits the table without each set of them in turn.

import ./effort { Effort }
import ./gains { Attempt, Judge }
import ./node { Node }
import ./options { Options }
import ./search { find_splits }
import ./suspects { Suspects, suspect_sets }

// The split that has no exceptions, and the effort that it took to find.
pub data Baseline { root: Node, effort: Effort }

// Returns the smallest tables that it finds which miss from 1 to `max_exceptions` of the original's
// cases. With a row for each of those, they have fewer cells than the baseline, and at least
// `min_saving` fewer than the original.
pub fn find_with_exceptions(original: Node, options: Options, take baseline: Baseline) -> Node? {
  judge = Judge(original, baseline.root, options.min_saving)
  search = ExceptionSearch { original, options, judge }
  var effort = baseline.effort.allowance_for_exceptions()
  var best = Attempt { root: baseline.root, exceptions: [] }

  // Some odd cases only stand out once others are gone, so this goes on for as long as it gains.
  while search.improve_on(best, edit effort) is some(better) { best = better }
  if best.exceptions.is_empty() { none } else { best.root }
}

type ExceptionSearch { original: read Node, options: Options, judge: Judge }

// One round. It tries more exceptions beside those of `previous`, and is none without a gain.
fn ExceptionSearch.improve_on(self, previous: Attempt, edit effort: Effort) -> Attempt? {
  score = @judge.score(previous)
  most = min(@options.max_exceptions, @judge.most_exceptions_for(score - 1))
  if previous.exceptions.size >= most or effort.is_spent() { return none }

  @best_attempt(@suspects_beside(previous.exceptions, most, edit effort), score, edit effort)
}

// Returns sets of up to `most` rows, with the likeliest first. Each begins with `exceptions`.
fn ExceptionSearch.suspects_beside(
  self,
  exceptions: [Int],
  most: Int,
  edit effort: Effort,
) -> List<Suspects> {
  rest = rows_other_than(exceptions, @original)
  var share = effort.share_for_suspects()
  sets = suspect_sets(
    @original.select(rest),
    @options.max_group_size,
    most - exceptions.size,
    edit share,
  )
  effort.add(share)
  sets.map(set => Suspects { ..set, rows: exceptions + set.rows.map(at => rest[at]) })
}

// The best attempt of a round so far, and the `size_rank` of the suspects that it came from.
data Leader { attempt: Attempt, score: Int, size_rank: Int }

// A tie goes to the smaller set of suspects, whichever was tried first.
fn Leader.beats(self, other: Leader) -> Bool {
  (@score, @size_rank) < (other.score, other.size_rank)
}

// Tries the sets in order, until the effort runs out. It's none if none beats `score_before`.
fn ExceptionSearch.best_attempt(
  self,
  sets: [Suspects],
  score_before: Int,
  edit effort: Effort,
) -> Attempt? {
  var leader: Leader? = none
  for set in sets {
    if set.rows.size > @judge.most_exceptions_for(leader?.score else score_before) { continue }
    attempt = @split_without(set.rows, edit effort) else break
    if not @judge.is_gain(attempt, score_before) { continue }

    rival = Leader { score: @judge.score(attempt), attempt, size_rank: set.size_rank }
    if leader is some(ahead) and not rival.beats(ahead) { continue }
    leader = rival
  }

  leader?.attempt
}

// Splits the other rows. A suspect that the tables get right anyway is no exception, so it's put
// back, and has its say in the next split. It's none if the effort runs out.
fn ExceptionSearch.split_without(self, take suspects: List<Int>, edit effort: Effort) -> Attempt? {
  loop {
    root =
      find_splits(@original.select(rows_other_than(suspects, @original)), @options, edit effort)
    if effort.is_spent() { return none }

    var missed = List<Int>()
    for at, outcome in root.outcomes_for(@original.select(suspects)) {
      if outcome != @original.outcomes.ids[suspects[at]] { missed.push(suspects[at]) }
    }

    if missed.size == suspects.size { return Attempt { root, exceptions: missed } }
    suspects = missed
  }
}

fn rows_other_than(rows: [Int], original: Node) -> List<Int> {
  skipped = Set.of(rows)
  List.filled_by(original.row_count(), row => row).filter(row => not skipped.has(row))
}
