// Chooses a report's gaps: each is one feature, or two, that some open path has and no path that
// ran does. Each time, it takes the one that accounts for most of the open paths that are left.

import bitset { BitSet }

import ./features { Feature, Index, Outline, StretchId }
import ./marks { Names }
import ./pairs { Pairs }
import ./ranking { Rank, Wording }

// Returns each gap's features, in path order.
pub fn choose(
  index: Index,
  names: Names,
  ran: BitSet,
  take open: BitSet,
  most: Size,
) -> List<List<Feature>> {
  claim result.size <= most and every gap in result { never_ran(index, ran, gap) }

  var search = Search { index, ran, most, left: open }
  if search.is_over() { return [] }

  // A feature that never ran is a gap by itself, and leaves nothing for a pair with it to account
  // for. One that's on every path that ran has been tried with all the rest.
  stretches = index.stretches()
  wordings = stretches.map(stretch => Wording.of(names, stretch))
  var singles = List<Single>(), firsts_of_pairs = List<StretchId>()
  for id, wording in wordings {
    feature = wording.best.feature
    covered = index.paths_with(feature)
    count = covered.count_shared(search.left)
    if count == 0 { continue }
    if not covered.has_any(ran) {
      singles.push(Single { feature, rank: Rank.of([feature], wording.best.text, count, id) })
    } else if not covered.has_all(ran) {
      firsts_of_pairs.push(id)
    }
  }

  search.take_singles(singles)
  if not search.is_over() {
    outline = Outline.of(index, stretches)
    var pairs = Pairs.of(outline, wordings, firsts_of_pairs, ran, search.left)
    search.take_pairs(edit pairs)
  }

  take search.gaps
}

// `left` has the open paths that no gap so far accounts for.
type Search {
  index: read Index,
  ran: read BitSet,
  most: Size,
  left: BitSet,
  gaps: List<List<Feature>> = [],
}
  claim @gaps.size <= @most and every gap in @gaps { never_ran(@index, @ran, gap) }

fn Search.is_over(self) -> Bool { @gaps.size >= @most or @left.is_empty() }

// A gap of one feature.
data Single { feature: Feature, rank: Rank }

fn goes_before(a: Single, b: Single) -> Bool { a.rank.goes_before(b.rank) }

// A single's count only falls as gaps are taken. So if the best one's is still right, no other
// needs to be counted again.
fn Search.take_singles(edit self, take singles: List<Single>) {
  proved require every single in singles { never_ran(@index, @ran, [single.feature]) }

  var waiting = Heap.of(singles, goes_before)
  while not @is_over() and waiting.pop(goes_before) is some(best) {
    invariant every single in waiting.items() { never_ran(@index, @ran, [single.feature]) }

    covered = @index.paths_with(best.feature)
    count = covered.count_shared(@left)
    if count == best.rank.count {
      @left.remove_all(covered)
      @gaps.push([best.feature])
    } else if count > 0 {
      waiting.push(Single { ..best, rank: Rank { ..best.rank, count } }, goes_before)
    }
  }
}

fn Search.take_pairs(edit self, edit pairs: Pairs) {
  while not @is_over() and pairs.best() is some(features) {
    @take_pair(features)
    pairs.narrow_to(@left)
  }
}

fn Search.take_pair(edit self, features: [Feature]) {
  proved require @gaps.size < @most

  // Nothing is proved of the search for pairs, so its answer is checked against the index.
  covered = @index.covered_by(features)
  if covered.has_any(@ran) { panic("a gap covers a path that ran") }
  @left.remove_all(covered)
  @gaps.push(features)
}

pub spec fn never_ran(index: Index, ran: BitSet, features: [Feature]) -> Bool {
  every number: Int { not (ran.has(number) and index.covers(features, number)) }
}
