// The rounds that the results are made of, and the choice of which ones count.
import ./pair { Pair }
import ./round { Kind, pair_count }

// Its number is its place in the notebook, from one, whichever rounds are chosen.
pub data Finished { key number: Int, kind: Kind, pairs: List<Pair> } where pairs.size == pair_count

pub fn has_each_kind(rounds: [Finished]) -> Bool {
  Kind.all.all(kind => rounds.any(round => round.kind == kind))
}

// The rounds of one kind, or all of them if that's none.
pub fn chosen(rounds: [Finished], only: Kind?) -> List<Finished> {
  claim if only is none { result == rounds }
  claim every round in rounds { result.has(round) == (only is none or only == round.kind) }
  claim every round in result { rounds.has(round) }

  rounds.filter(round => only is none or only == round.kind)
}

// Wherever a round of the other kind was played, and however it went, it's as if it never had been.
pub proof fn an_unchosen_round_changes_nothing(
  earlier: [Finished],
  other: Finished,
  later: [Finished],
  kind: Kind,
) {
  require other.kind != kind, earlier.size + later.size < Size.max_items()
  claim chosen(earlier + [other] + later, kind) == chosen(earlier + later, kind)
}

// Every round's pairs are there, once each and in order.
pub fn pooled(rounds: [Finished]) -> List<Pair> {
  claim result.size == pair_count * rounds.size
  claim every i, round in rounds {
    every turn in 0..pair_count { result[pair_count * i + turn] == round.pairs[turn] }
  }

  rounds.flat_map(round => round.pairs)
}
