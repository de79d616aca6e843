import ./deal { deal }
import ./players { four_misses, set_round, with_marks, with_misses }

fn table_of(rounds: [Round]) -> Text {
  var notebook = Notebook()
  for round in rounds { notebook.begin(round) }
  marks_csv(notebook)
}

test "a finished round has a line of names and 18 rows, each ending in a line feed" {
  table = table_of([four_misses(set_round())])
  expect table.bytes.count(byte => byte == '\n') == 19 and table.ends_with("\n")
  expect not table.has('\r')
  expect [0, 1, 3, 8, 10, 16, 18].map(line => table.lines()[line]) == [
    "round,kind,kick,pair,mirrored,angle,width_cm,stripes,curl,mark_cm,ball_cm,miss_cm,pull_cm",
    "1,ordinary,1,1,no,0,300,plain,left,-44,-44,0,0.0",
    "1,ordinary,3,3,no,0,600,crosswise,straight,-10,-40,30,0.0",
    "1,ordinary,8,8,no,50,450,plain,straight,168,228,-60,42.5",
    "1,ordinary,10,3,yes,0,600,crosswise,straight,70,40,30,0.0",
    "1,ordinary,16,9,yes,50,600,lengthwise,left,-263,-263,0,0.0",
    "1,ordinary,18,8,yes,50,450,plain,straight,-203,-228,25,42.5",
  ]
}

test "a pair may begin with its mirror image" {
  var openers = List.filled_by(9, turn => set_round().shot(turn))
  openers[7] = openers[7].mirror()
  lines = table_of([four_misses(Round(openers))]).lines()
  expect lines[8] == "1,ordinary,8,8,yes,50,450,plain,straight,-288,-228,-60,-42.5"
  expect lines[18] == "1,ordinary,18,8,no,50,450,plain,straight,253,228,25,-42.5"
}

test "partway through a round, only a pair with both marks has a pull" {
  lines = table_of([four_misses(set_round(), count: 10)]).lines()
  expect lines.size == 11 and lines[8] == "1,ordinary,8,8,no,50,450,plain,straight,168,228,-60,"
  expect lines[1..].filter(line => not line.ends_with(",")) == [
    "1,ordinary,3,3,no,0,600,crosswise,straight,-10,-40,30,0.0",
    "1,ordinary,10,3,yes,0,600,crosswise,straight,70,40,30,0.0",
  ]
}

test "a blind round's answers are left empty until its last mark, and an earlier round's aren't" {
  blind = set_round(kind: :blind)
  lines = table_of([four_misses(blind), four_misses(blind, count: 17)]).lines()
  expect lines[8] == "1,blind,8,8,no,50,450,plain,straight,168,228,-60,42.5"
  expect lines[28] == "2,blind,10,3,yes,0,600,crosswise,straight,70,,,"
  expect lines.size == 36 and lines[19..].all(line => line.ends_with(",,,"))
}

test "a pull of half a centimeter keeps its sign, and one of zero has none" {
  (miss, pull) = each((1, "-0.5"), (0, "0.0"), (-1, "0.5"))
  round = with_misses(set_round(), List.filled_by(10, turn => if turn == 2 { miss } else { 0 }))
  expect table_of([round]).lines()[10].ends_with(",40,40,0,{pull}")
}

// This goes by README.md's list of the columns, and finds a kick's pair by looking for it.
fn plain_lines(number: Int, round: Round) -> List<Text> {
  is_secret = round.kind == :blind and round.marks.size < 18
  List.filled_by(round.marks.size, turn => {
    (shot, mark) = (round.shot(turn), round.marks[turn])
    var (first, marked, doubled_pull) = (turn, 0, 0)
    for other, other_mark in round.marks {
      if round.shot(other).kick != shot.kick { continue }
      miss = other_mark - round.shot(other).exit_spot()
      first = min(first, other)
      marked += 1
      doubled_pull += if round.shot(other).is_mirrored { miss } else { -miss }
    }

    sign = if doubled_pull < 0 { "-" } else { "" }
    pull = "{sign}{doubled_pull.abs() / 2}.{doubled_pull.abs() % 2 * 5}"
    ball = shot.kick.exit_spot() * if shot.is_mirrored { -1 } else { 1 }
    answers = if is_secret {
      ",,"
    } else {
      "{ball},{mark - ball},{if marked == 2 { pull } else { "" }}"
    }

    setup = shot.kick.setup
    "{number},{round.kind.name},{turn + 1},{first + 1},{if shot.is_mirrored { "yes" } else { "no" }},"
      + "{25 * Int(setup.slant)},{300 + 150 * Int(setup.width)},{setup.roof.label.lower_ascii()},"
      + "{setup.curl.label.lower_ascii()},{mark},{answers}"
  })
}

test "any game gives the rows that a plain model does" (
  seed: u16,
  kinds: List<Kind>,
  spots: [Spot; 18],
  latest_count: u8,
) {
  var rounds = List<Round>(), lines = List<Text>()
  for i, kind in kinds {
    count = if i == kinds.size - 1 { Int(latest_count) % 19 } else { 18 }
    marks = List.filled_by(count, turn => spots[(turn + i) % 18])
    round = with_marks(deal(Int(seed) + i, kind: kind), marks)
    lines.extend(plain_lines(i + 1, round))
    rounds.push(round)
  }

  expect table_of(rounds).lines()[1..].map(line => "{line}") == lines
}
