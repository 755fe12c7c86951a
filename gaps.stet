// Chooses a report's gaps: each is one feature, or two, that some open path has and no path that
// ran does. Each time, it takes the one that accounts for most of the open paths that are left.

import bitset { BitSet }

import ./diagram { Diagram }
import ./features { Feature, Index, Outline, Stretch, StretchId }
import ./marks { Names }

// Returns each gap's features, in path order.
pub fn choose(
  index: Index,
  names: Names,
  ran: BitSet,
  take open: BitSet,
  most: Size,
) -> List<List<Feature>> {
  claim result.size <= most and every gap in result { never_ran(index, ran, gap) }

  var search = Search { index, ran, most, left: open }
  if search.is_over() { return [] }

  // A feature that never ran is a gap by itself, and leaves nothing for a pair with it to account
  // for. One that's on every path that ran has been tried with all the rest.
  stretches = index.stretches()
  wordings = stretches.map(stretch => Wording.of(names, stretch))
  var singles = List<Candidate>(), halves = List<StretchId>()
  for id, wording in wordings {
    covered = index.paths_with(wording.best.feature)
    count = covered.count_shared(search.left)
    if count == 0 { continue }
    if not covered.has_any(ran) {
      singles.push(Candidate.of([wording.best.feature], wording.best.text, count, order: id))
    } else if not covered.has_all(ran) {
      halves.push(id)
    }
  }

  search.take_singles(singles)
  if not search.is_over() {
    search.take_pairs(Outline.of(index, stretches), wordings, halves)
  }

  take search.gaps
}

data Named { feature: Feature, text: Text }

// A stretch's features are on the same paths, so it's searched as one, and only the rule for ties
// tells them apart. `contenders` are those with fewest turns, and `best` is the one of them whose
// text is first, which is listed alone or as the second of a pair.
data Wording { contenders: List<Named>, best: Named }

fn Wording.of(names: Names, stretch: Stretch) -> Wording {
  contenders = stretch.features
    .filter(feature => stretch.features.size == 1 or feature is :part(_))
    .map(feature => Named { feature, text: "{names.mark_of(feature)}" })
  best = contenders.min_by(named => named.text[..]) else panic("two turns are never together")
  Wording { best: copy best, contenders }
}

// The contenders that could be the first of a pair, each with the pair's text as far as the second.
// That needn't be the best, as "a a and b" is before "a and b". The second only has a say between
// two where one's text begins the other's, so there are very few.
fn Wording.openings(self) -> List<Named> {
  var sorted = @contenders.map(named => Named { ..named, text: "{named.text}{marks.joint}" })
  sorted.sort_by(named => named.text[..])

  var kept = 1
  while kept < sorted.size and sorted[kept].text.starts_with(sorted[kept - 1].text) { kept += 1 }
  sorted.truncate(kept)
  sorted
}

// `left` has the open paths that no gap so far accounts for.
type Search {
  index: read Index,
  ran: read BitSet,
  most: Size,
  left: BitSet,
  gaps: List<List<Feature>> = [],
}
  claim @gaps.size <= @most and every gap in @gaps { never_ran(@index, @ran, gap) }

fn Search.is_over(self) -> Bool { @gaps.size >= @most or @left.is_empty() }

// A candidate's count only falls as gaps are taken. So if the best one's is still right, no other
// needs to be counted again.
fn Search.take_singles(edit self, take singles: List<Candidate>) {
  proved require every single in singles { never_ran(@index, @ran, single.features) }

  var waiting = Heap.of(singles, goes_before)
  while not @is_over() and waiting.pop(goes_before) is some(best) {
    invariant every single in waiting.items() { never_ran(@index, @ran, single.features) }

    covered = @index.paths_with(best.features[0])
    count = covered.count_shared(@left)
    if count == best.count {
      @left.remove_all(covered)
      @gaps.push(best.features)
    } else if count > 0 {
      waiting.push(Candidate { ..best, count }, goes_before)
    }
  }
}

// There can be millions of pairs, so only each row's best is a candidate. That only gets worse as
// gaps are taken, so again just the row that's in front is counted afresh.
fn Search.take_pairs(edit self, outline: Outline, wordings: [Wording], halves: [StretchId]) {
  var unsettled = Diagram.of(outline, @left_or_ran())
  rows = rows_of(wordings, halves, unsettled, tried: Diagram.of(outline, @ran))

  var waiting = Heap<Candidate>()
  for order, row in rows {
    if row.best_pair(wordings, unsettled, order) is some(pair) { waiting.push(pair, goes_before) }
  }

  while not @is_over() and waiting.pop(goes_before) is some(front) {
    best = rows[front.order].best_pair(wordings, unsettled, front.order) else continue
    if best == front {
      @take_pair(best.features)
      unsettled = Diagram.of(outline, @left_or_ran())
    }

    waiting.push(best, goes_before)
  }
}

// A gap covers no path that ran, so its count is the same among these as among those that are left.
// But only waivers and gaps make holes in them, which keeps their diagram small.
fn Search.left_or_ran(self) -> BitSet {
  var paths = copy @left
  paths.add_all(@ran)
  paths
}

fn Search.take_pair(edit self, features: [Feature]) {
  proved require @gaps.size < @most

  // Nothing is proved of a diagram, so its answer is checked against the index.
  covered = @index.covered_by(features)
  if covered.has_any(@ran) { panic("a gap covers a path that ran") }
  @left.remove_all(covered)
  @gaps.push(features)
}

// The pairs that begin with one stretch. Its partners are the later ones that it never ran with.
data Row { stretch: StretchId, openings: List<Named>, partners: BitSet }

fn rows_of(
  wordings: [Wording],
  halves: [StretchId],
  unsettled: Diagram,
  tried: Diagram,
) -> List<Row> {
  var rows = List<Row>()
  tried.each_with_followers(halves, (stretch, ran_with) => {
    var partners = BitSet.new()
    for overlap in unsettled.overlaps_of(stretch) {
      if not ran_with.has(overlap.later) { partners.add(overlap.later) }
    }

    if not partners.is_empty() {
      rows.push(Row { stretch, openings: wordings[stretch].openings(), partners })
    }
  })

  rows
}

// Whichever opening it has, the same partner is best. Of two that read alike, that's the earlier.
fn Row.best_pair(self, wordings: [Wording], unsettled: Diagram, order: Size) -> Candidate? {
  gaps = unsettled.overlaps_of(@stretch).filter(overlap => @partners.has(overlap.later))
  partner = try gaps.min_by(overlap => {
    named = wordings[overlap.later].best
    (-overlap.count, named.feature is :turn(_, _), named.text[..])
  })

  second = wordings[partner.later].best
  first = @openings.min_by(opening => opening.text + second.text) else panic("a row has an opening")
  Candidate.of([first.feature, second.feature], first.text + second.text, partner.count, order)
}

// `count` is how many paths it would account for, when it was last counted. `order` only decides
// between two that read alike.
data Candidate { features: List<Feature>, count: Int, turns: Int, text: Text, order: Size }

fn Candidate.of(take features: List<Feature>, text: Str, count: Int, order: Size) -> Candidate {
  claim result.features == old features

  turns = features.count(feature => feature is :turn(_, _))
  Candidate { features, count, turns, text, order }
}

fn goes_before(a: Candidate, b: Candidate) -> Bool {
  (b.count, a.turns, a.text[..], a.order) < (a.count, b.turns, b.text[..], b.order)
}

pub spec fn never_ran(index: Index, ran: BitSet, features: [Feature]) -> Bool {
  every number: Int { not (ran.has(number) and index.covers(features, number)) }
}
