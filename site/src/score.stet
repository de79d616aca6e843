// Each round's own figures, and whether the pull has changed from one round to another.
import ./examples { standard_kick }
import ./eye { Eye, Margins, may_be_chance }
import ./findings { Bar, average_miss, misses_of }
import ./finished { Finished }
import ./round { Kind }
import ./setup { Roof }

// The pull and its margin are in whole centimeters, since they're compared as they're shown.
pub data Score { key number: Int, kind: Kind, mean_miss: F64, pull: Int, margin: Int }

// The pull is the mean of the three bars for stripes that this round would get alone.
pub fn Score.new(round: Finished) -> Score {
  kicks = Roof.all.map(standard_kick)
  eye = Eye.fit(round.pairs)
  pull = kicks.sum(kick => eye.pull(kick)) / F64(kicks.size)
  Score {
    number: round.number,
    kind: round.kind,
    mean_miss: average_miss(misses_of(round.pairs)),
    pull: pull.round().to_int() else panic("a whole round settles every share"),
    margin: Margins(round.pairs).for_mean(kicks),
  }
}

pub fn Score.bar(self) -> Bar {
  Bar { label: "Round {@number}", pull: F64(@pull), basis: :estimated(@margin) }
}

// The place of the round that the latest is compared with, which is the first of its kind. It's
// none if there's no other of that kind.
pub fn place_to_compare(rounds: [Finished]) -> Int? {
  require not rounds.is_empty()

  spec latest = rounds.size - 1
  claim if result is some(first) {
    0 <= first < latest and rounds[first].kind == rounds[latest].kind
  }

  claim every i in 0..(result else latest) { rounds[i].kind != rounds[latest].kind }

  kind = rounds[rounds.size - 1].kind
  rounds[..rounds.size - 1].find_where(round => round.kind == kind)
}

pub data Change { size: Int, margin: Int }

pub fn Change.between(first: Score, latest: Score) -> Change {
  margin = F64(first.margin.pow(2) + latest.margin.pow(2)).sqrt()
  Change {
    size: (latest.pull - first.pull).abs(),
    margin: margin.round().to_int() else panic("the root of an Int is smaller still"),
  }
}

pub fn Change.may_be_chance(self) -> Bool { may_be_chance(F64(@size), @margin) }
