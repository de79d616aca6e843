// The table of marks that a player can download, for a spreadsheet.
import csv

import ./kick { Spot }
import ./notebook { Notebook }
import ./pair { pair_at, pairs_of }
import ./round { Kind, Round, Turn, shot_count, twin }
import ./setup { Setup }

// Rounds, kicks and pairs are numbered from one. A figure that can't be given yet is none.
data Row {
  round: Int,
  kind: Kind,
  kick: Int,
  pair: Int,
  is_mirrored: Bool,
  setup: Setup,
  mark: Spot,
  ball: Spot?,
  miss: Int?,
  pull: F64?,
}

const column_names: List<Text> = [
  "round", "kind", "kick", "pair", "mirrored", "angle", "width_cm", "stripes", "curl", "mark_cm",
  "ball_cm", "miss_cm", "pull_cm",
]

pub fn marks_csv(notebook: Notebook) -> Text {
  // `for_people` would quote every row that has a minus sign. No cell here can be a formula, since
  // each is a number or one of the page's own words.
  var sheet = csv.Writer.for_programs(',', line_ending: :lf)
  sheet.write_row(column_names)
  for row in rows_of(notebook) { sheet.write_row(row.cells()) }
  sheet.take_text()
}

fn Row.cells(self) -> List<Text> {
  [
    "{@round}",
    @kind.name,
    "{@kick}",
    "{@pair}",
    if @is_mirrored { "yes" } else { "no" },
    "{@setup.slant.degrees}",
    "{@setup.width.centimeters}",
    @setup.roof.name,
    @setup.curl.name,
    "{@mark}",
    @ball.map(ball => "{ball}") else "",
    @miss.map(miss => "{miss}") else "",
    @pull.map(pull => pull.to_fixed(1)) else "",
  ]
}

fn rows_of(notebook: Notebook) -> List<Row> {
  // Every mark has its row, in the order played.
  claim every i, round in notebook.rounds {
    every turn in 0..round.marks.size {
      identical(result.get(shot_count * i + turn), some(Row(round, i + 1, turn)))
    }
  }

  // There's no other row, so no mark has two.
  claim every place, row in result {
    1 <= row.round <= notebook.rounds.size
      and 1 <= row.kick <= notebook.rounds[row.round - 1].marks.size
      and place == shot_count * (row.round - 1) + row.kick - 1
  }

  // Downloading is no way to see a blind round's answers early.
  claim if notebook.cue()?.kind == :blind {
    every row in result {
      row.round < notebook.rounds.size
        or (row.ball is none and row.miss is none and row.pull is none)
    }
  }

  List.filled_by(notebook.mark_count(), place => {
    index = place / shot_count
    Row(notebook.rounds[index], index + 1, place % shot_count)
  })
}

fn Row.new(round: Round, number: Int, turn: Turn) -> Row {
  require turn < round.marks.size

  claim result.round == number and result.kind == round.kind and result.kick == turn + 1
  claim result.mark == round.marks[turn]
  claim result.is_mirrored == round.shot(turn).is_mirrored
  claim result.setup == round.shot(turn).kick.setup

  // A pair is named for the first turn on which its kick is played.
  claim 1 <= result.pair <= 9 and round.shot(result.pair - 1).kick == round.shot(turn).kick

  // Nothing is held back but an unfinished blind round's answers, and the pull of a lone mark.
  claim if round.kind == :ordinary or round.marks.size == 18 {
    result.ball == round.shot(turn).exit_spot()
      and result.miss == round.marks[turn] - round.shot(turn).exit_spot()
      and (result.pull is none) == (twin(turn) >= round.marks.size)
  }

  // A pull is half of how much further right the mirror image was missed than the kick itself.
  claim if result.pull is some(pull) {
    (plain, mirrored) = if result.is_mirrored { (twin(turn), turn) } else { (turn, twin(turn)) }
    doubled =
      round.shot(mirrored).miss(round.marks[mirrored]) - round.shot(plain).miss(round.marks[plain])
    (2.0 * pull - F64(doubled)).abs() <= 1e-9
  }

  // It's the very one that the gallery is given.
  claim if round.marks.size == 18 {
    identical(result.pull, some(pairs_of(round)[result.pair - 1].pull()))
  }

  (shot, mark) = (round.shot(turn), round.marks[turn])
  has_answers = round.kind == :ordinary or round.next_turn() is none
  Row {
    round: number,
    kind: round.kind,
    kick: turn + 1,
    pair: min(turn, twin(turn)) + 1,
    is_mirrored: shot.is_mirrored,
    setup: shot.kick.setup,
    mark,
    ball: if has_answers { shot.exit_spot() } else { none },
    miss: if has_answers { shot.miss(mark) } else { none },
    pull: if has_answers { pair_at(round, turn)?.pull() } else { none },
  }
}
