// Proposes gaps of two features, the best first. Nothing here is proved, so gaps.stet checks each.
//
// There can be millions of pairs, so they're kept in rows, and only each row's best is in line.
// That only gets worse as gaps are taken, so just the row that's in front is counted afresh.

import bitset { BitSet }

import ./diagram { Diagram }
import ./features { Feature, Outline, StretchId }
import ./ranking { Named, Rank, Wording }

// The pairs that begin with one stretch. Its partners are the later ones that it never ran with.
data Row { stretch: StretchId, openings: List<Named>, partners: BitSet }

// The best pair in one of the rows.
data Pair { row: Size, features: [Feature; 2], rank: Rank }

fn goes_before(a: Pair, b: Pair) -> Bool { a.rank.goes_before(b.rank) }

pub type Pairs {
  outline: read Outline,
  wordings: [Wording],
  ran: read BitSet,
  rows: List<Row>,
  unsettled: Diagram,
  waiting: Heap<Pair> = Heap(),
}

// A pair begins with one of the `firsts`, and accounts for some of the paths that are `left`.
pub fn Pairs.of(
  outline: Outline,
  wordings: [Wording],
  firsts: [StretchId],
  ran: BitSet,
  left: BitSet,
) -> Pairs {
  from outline, wordings, ran

  unsettled = unsettled_diagram(outline, ran, left)
  rows = rows_of(wordings, firsts, unsettled, tried: Diagram.of(outline, ran))
  var pairs = Pairs { outline, wordings, ran, rows, unsettled }
  for row in 0..pairs.rows.size {
    if pairs.best_in(row) is some(pair) { pairs.waiting.push(pair, goes_before) }
  }

  pairs
}

// The pair that accounts for most of the paths that are left, or none if no pair has any.
pub fn Pairs.best(edit self) -> [Feature; 2]? {
  while @waiting.pop(goes_before) is some(front) {
    afresh = @best_in(front.row) else continue
    is_unchanged = afresh == front
    @waiting.push(afresh, goes_before)
    if is_unchanged { return front.features }
  }

  none
}

// From now on, only these paths are left. They have to be among those that were left before.
pub fn Pairs.narrow_to(edit self, left: BitSet) {
  @unsettled = unsettled_diagram(@outline, @ran, left)
}

// A gap covers no path that ran, so its count is the same with those added to the ones that are
// left. But then only waivers and gaps make holes in the set, which keeps its diagram small.
fn unsettled_diagram(outline: Outline, ran: BitSet, left: BitSet) -> Diagram {
  from outline

  var paths = copy left
  paths.add_all(ran)
  Diagram.of(outline, paths)
}

fn rows_of(
  wordings: [Wording],
  firsts: [StretchId],
  unsettled: Diagram,
  tried: Diagram,
) -> List<Row> {
  var rows = List<Row>()
  tried.each_with_followers(firsts, (stretch, ran_with) => {
    var partners = BitSet.new()
    for overlap in unsettled.overlaps_of(stretch) {
      if not ran_with.has(overlap.later) { partners.add(overlap.later) }
    }

    if not partners.is_empty() {
      rows.push(Row { stretch, openings: wordings[stretch].openings(), partners })
    }
  })

  rows
}

// Whichever opening a row has, the same partner is best. Of two that read alike, that's the
// earlier.
fn Pairs.best_in(self, row: Size) -> Pair? {
  Row { stretch, openings, partners } = @rows[row]
  gaps = @unsettled.overlaps_of(stretch).filter(overlap => partners.has(overlap.later))
  partner = try gaps.min_by(overlap => {
    named = @wordings[overlap.later].best
    (-overlap.count, named.feature is :turn(_, _), named.text[..])
  })

  second = @wordings[partner.later].best
  first = openings.min_by(opening => opening.text + second.text) else panic("a row has an opening")
  features = [first.feature, second.feature]
  Pair { row, features, rank: Rank.of(features, first.text + second.text, partner.count, stretch) }
}
