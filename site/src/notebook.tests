import ./deal { deal }
import ./finished { pooled }
import ./players { part_played, play_round }
import ./visits { save_of }

test "a second round can't begin until the first is over" {
  var notebook = Notebook()
  notebook.begin(deal(1))
  notebook.begin(deal(2))
  expect notebook.rounds == [deal(1)]
}

test "a mark for another round's shot is ignored, even on the same turn" {
  var notebook = Notebook()
  notebook.mark(Cue { turn: 0, shot: deal(1).shot(0), kind: :ordinary }, 10)
  notebook.begin(deal(2))
  notebook.mark(Cue { turn: 0, shot: deal(1).shot(0), kind: :ordinary }, 20)
  notebook.mark(Cue { turn: 0, shot: deal(2).shot(0), kind: :ordinary }, 30)
  expect notebook.rounds[0].marks == [30]
}

test "pairs add up over the rounds that are finished" {
  var notebook = Notebook()
  notebook.begin(play_round(1, 0, _ => 0.0))
  notebook.begin(play_round(2, 5, _ => 0.0))
  expect notebook.misses_before(2) == [5, 5]
  notebook.begin(deal(3))
  expect pooled(notebook.finished()).size == 18 and notebook.misses_before(2).is_empty()
}

test "a save is refused if an unfinished round comes before a later one" {
  finished = play_round(1, 0, _ => 0.0)
  unfinished = part_played(deal(2), each(0, 17))

  expect read_back([finished, unfinished])?.rounds == [finished, unfinished]
  expect read_back([unfinished, finished]) is none
  expect read_back([unfinished, deal(3)]) is none
  expect read_back([finished, unfinished, finished]) is none
}

fn read_back(rounds: [Round]) -> Notebook? { json.try_decode<Notebook>(save_of(rounds)) }
