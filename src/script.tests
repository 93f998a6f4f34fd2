import ./samples { MoveKind, ann, bo, forge, piece }

test "an empty script has four players, six validators and no liar" {
  expect parse(each("", "\n \n", "# Nothing."))
    == Script { cast: Cast { players: 4, validators: 6, liar: none }, steps: [] }
}

test "settings come in any order, even with the liar above the committee's size" {
  expect parse(
    each("liar V11\nplayers 2\nvalidators 11", "validators 11\nliar V11\nplayers 2")
  ).cast == Cast { players: 2, validators: 11, liar: 10 }
}

test "each step keeps its line number" {
  text = "\u{feff}# A comment, with a comma.\r\ncut V6\r\n\r\n  # Another.\n  join   V1 \nclose"
  expect parse(text).steps == [(2, :cut(5)), (5, :join(0)), (6, :close)]
}

table LineEnd | text: Str {
  lf          | "\n"
  crlf        | "\r\n"
  cr          | "\r"
}

table Content | text: Str {
  empty       | ""
  spaces      | "  "
  comment     | "# close"
  step        | "close"
}

test "every step is read, on its own line's number, however the lines end" (
  lines: List<(Content, LineEnd)>,
) {
  var text = "", expected = List<(Size, Step)>()
  for at, (content, end) in lines {
    // A bare CR, an empty line and an LF would just be a CR LF.
    is_ambiguous = text.ends_with("\r") and content is :empty and end is :lf
    text.add("{content.text}{if is_ambiguous { "\r\n" } else { end.text }}")
    if content is :step { expected.push((at + 1, :close)) }
  }

  expect parse(text).steps == expected
  expect parse("{text}dance") fails BadLine(bad) and bad.number == lines.size + 1
}

test "a request may say who sees it, and then that it's hidden" {
  gift = Request { player: ann, move: :give(bo), inputs: [piece(ann, 1, 2), forge(bo)] }
  (options, expected) = each(
    ("", copy gift),
    (", hidden", Request { ..gift, is_hidden: true }),
    (", shown to V6 V1 V6", Request { ..gift, shown_to: Set.of([0, 5]) }),
    (", shown to V2, hidden", Request { ..gift, shown_to: Set.of([1]), is_hidden: true }),
  )

  expect parse("Ann gives ann-1 v2 + bo-forge v1 to Bo{options}").steps == [(1, :request(expected))]
}

type Player = Int where 0 <= it <= 29
type Number = Size where it >= 1
type Picks = List<(Player, Size, Number)> where it.size > 0

test "any action reads back from its wording, legal or not" (
  player: Player,
  kind: MoveKind,
  recipient: Player,
  picks: Picks,
) {
  inputs = picks.map(((maker, serial, number)) => piece(maker, serial, number))
  action = Action { season: 1, player, move: kind.move(recipient), inputs: Frozen.of(inputs) }
  expect parse("players 30\n{names.action(action)}").steps is [(2, :request(request))]
    and request.action(1) == action
}

test "a wrong step is refused" {
  (line, problem): (Str, Problem) = each(
    ("dance", :malformed),
    (",", :malformed),
    ("close now", :malformed),
    ("close, hidden", :malformed),
    ("cut", :malformed),
    ("join V1 V2", :malformed),
    ("replace", :malformed_replace),
    ("replace V1 V2", :malformed_replace),
    ("replace V1, hidden", :malformed_replace),
    ("Ann combines", :misworded(:combines)),
    ("Ann combines ann-1 v1 +", :misworded(:combines)),
    ("Ann combines + ann-1 v1", :misworded(:combines)),
    ("Ann combines ann-1 v1 + + ann-2 v1", :misworded(:combines)),
    ("Ann combines ann-1 v1 ann-2 v1", :misworded(:combines)),
    ("Ann gives to Bo", :misworded(:gives)),
    ("Ann gives ann-1 v1", :misworded(:gives)),
    ("Ann gives ann-1 v0 to Bo", :misworded(:gives)),
    ("Ann gives ann-0 v1 to Bo", :misworded(:gives)),
    ("Ann gives ann-1 v1 to Bo,", :misworded(:gives)),
    ("Ann gives ann-1 v1 to Bo, shown to", :misworded(:gives)),
    ("Ann gives ann-1 v1 to Bo, shown to V1, V2", :misworded(:gives)),
    ("Ann gives ann-1 v1 to Bo, hidden, shown to V1", :misworded(:gives)),
    ("Ann gives ann-1 v1 to Bo, hidden, hidden", :misworded(:gives)),
    ("Ann gives Ann-1 v1 to Bo", :misworded(:gives)),
    ("Ann, gives ann-1 v1 to Bo", :misworded(:gives)),
    ("Ann crafts ann-2 with ann-forge v1, hiden", :misworded(:crafts)),
    ("players 3", :misplaced),
    ("validators 7", :misplaced),
    ("liar V1", :misplaced),
    ("Eli gives ann-1 v1 to Bo", :unknown_player("Eli")),
    ("Ann gives ann-1 v1 to Eli", :unknown_player("Eli")),
    ("Ann gives eli-1 v1 to Bo", :unknown_maker("eli-1")),
    ("Ann gives zed-1 v1 to Bo", :unknown_maker("zed-1")),
    ("ann gives ann-1 v1 to Bo", :unknown_player("ann")),
    ("Zed combines ann-1 v1 + ann-2 v1", :unknown_player("Zed")),
    ("cut V7", :unknown_validator("V7")),
    ("join V0", :unknown_validator("V0")),
    ("replace V7", :unknown_validator("V7")),
    ("replace Ann", :unknown_validator("Ann")),
    ("Ann gives ann-1 v1 to Bo, shown to V1 V7", :unknown_validator("V7")),
    ("Ann crafts ann-2 with ann-forge v1", :misnamed_piece),
    ("Bo crafts bo-1 with ann-forge v1", :misnamed_piece),
    ("Ann crafts ann-forge with ann-forge v1", :misnamed_piece),
  )

  expect parse("close\n\n{line}\nnonsense") fails BadLine(bad)
    and bad == BadLine { number: 3, problem }
}

// What's said about a script of this one line, or none if it's right.
fn complaint(words: [Str]) -> Text? {
  _ = parse(words.join(" ")) catch bad { return "{bad.problem.message()}" }
  none
}

type Slip = left_out | doubled | swapped

test "a slip in a request gets its form, and a stranger is only blamed where there's no slip" {
  request = each(
    "Ann crafts ann-1 with ann-forge v1",
    "Ann combines ann-1 v1 + ann-2 v1",
    "Ann gives ann-1 v1 + ann-2 v1 to Bo",
  )

  line = request + each("", " , hidden", " , shown to V1 V2", " , shown to V1 , hidden")
  var words = line.words().list()
  at = each(2..words.size)
  match each(Slip.all) {
    :left_out => _ = words.remove(at)
    :doubled => words.insert(at, line.words().list()[at])
    :swapped => words.swap(at, max(at - 1, 2))
  }

  form = complaint(words)
  if form is some(said) {
    expect said.contains("Ann {words[1]} ann-1 ")
      and said.contains(", shown to V1 V2 ...][, hidden")
  }

  for (known, stranger) in [("Ann", "Zed"), ("Bo", "Eli"), ("ann-1", "eli-1"), ("V1", "V7")] {
    if not words.has(known) { continue }
    said = complaint(words.map(word => if word == known { stranger } else { word }))
      else panic("a stranger is refused")
    expect if form is none {
      said.contains("no such") and said.ends_with(stranger)
    } else {
      said == form
    }
  }
}

test "the first wrong line is named, even among the settings" {
  (text, number, problem): (Str, Size, Problem) = each(
    ("players 1", 1, :bad_player_count),
    ("players two", 1, :bad_player_count),
    ("players 9223372036854775807", 1, :bad_player_count),
    ("validators 5", 1, :bad_validator_count),
    ("players", 1, :malformed),
    ("liar V7\nAnn, gives ann-1 v1 to Bo\nvalidators 7", 2, :misworded(:gives)),
    ("players 2\nliar V1\nplayers 2", 3, :misplaced),
    ("liar V1\nliar V2", 2, :misplaced),
    ("liar V7", 1, :unknown_validator("V7")),
    ("liar V7\nplayers 1", 1, :unknown_validator("V7")),
    ("liar V7\nvalidators 6\nvalidators 7", 1, :unknown_validator("V7")),
    ("liar V7\nclose\nvalidators 7", 1, :unknown_validator("V7")),
    ("liar V7\nplayers 1\nvalidators 7", 2, :bad_player_count),
    ("liar V7\nplayrs 2\nvalidators 7", 2, :malformed),
    ("liar V7\nvalidators seven", 2, :bad_validator_count),
  )

  expect parse(text) fails BadLine(bad) and bad == BadLine { number, problem }
}

const vocabulary: List<Text> = [
  "\n", ",", "+", "#", "players", "validators", "liar", "cut", "close", "Ann", "crafts", "with",
  "combines", "gives", "to", "shown", "hidden", "ann-1", "ann-forge", "v1", "V1", "7", "replace",
]

test "any jumble of words is read, or refused at one of its lines" (picks: List<u8>) {
  text = picks.map(pick => copy vocabulary[pick % vocabulary.size]).join(" ")
  _ = parse(text) catch bad {
    expect not text.lines()[bad.number - 1].is_blank()
    return
  }
}
