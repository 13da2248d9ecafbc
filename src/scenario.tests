import random
import ./generated
import ./names { clerk, finance, mayor, purchase }

test "a document's lines apply to its latest revision" {
  scenario = parse("""
    review mayor 2h  # She's busy.

    document roof purchase 48000 at 5m
      send-back by mayor
      revise to 9500.50 after 1h
      reject by finance
      withdraw at 1d
    """)
  expect scenario.documents == [
    Document {
      name: "roof",
      drafts: [
        Draft {
          terms: Terms { kind: purchase, amount: 48_000 },
          wait: 5,
          objection: Objection { desk: mayor, decision: :send_back },
        },
        Draft {
          terms: Terms { kind: purchase, amount: 9_500.50 },
          wait: 60,
          objection: Objection { desk: finance, decision: :reject },
        },
      ],
      withdraw_at: 1440,
    },
  ]
  expect scenario.review_time(mayor) == 120 and scenario.review_time(clerk) == 20
}

test "a line about a document has to follow one" {
  expect parse("\nwithdraw at 1h") fails Mistake {
    line_number: 2,
    message: "this has to follow a document",
  }
}

expect parse("reject by cook") fails Mistake {
  line_number: 1,
  message: "this has to follow a document",
}

// What's wrong with these lines, after a document that needs the clerk and finance.
fn mistake(lines: Str) -> Text {
  _ = parse("document a purchase 900 at 1h\n{lines}") catch e { return e.message }
  "nothing"
}

test mistake {
  "loss 100%"                             => "nothing could ever finish at 100%"
  "crashes 100%"                          => "nothing could ever finish at 100%"
  "outage mayor from 2h to 1h"            => "this has to end after it starts"
  "loss 5"                                => "expected a chance from 0% to 100%, not 5"
  "repeats 101%"                          => "expected a chance from 0% to 100%, not 101%"
  "delay 5m to 4m"                        => "the shorter delay comes first"
  "cut clerk clerk from 1h to 2h"         => "a cut is between two different offices"
  "cut clerk mayor from 1h to 1h"         => "this has to end after it starts"
  "document a\u{1b} grant 1 at 0m"        => "a name can't have a control character"
  "reject by clerk\r\n"                   => "nothing"
  "document a grant 1 at 0m"              => "there's already a document named a"
  "document b grant 1"                    => "expected `document NAME KIND AMOUNT at TIME`"
  "document b gift 1 at 0m"               => "a kind is one of purchase, grant, contract, permit, not gift"
  "document b grant -1 at 0m"             => "expected an amount such as 1200 or 99.50, not -1"
  "document b grant 0.001 at 0m"          => "expected an amount such as 1200 or 99.50, not 0.001"
  "document b grant 120.000 at 0m"        => "expected an amount such as 1200 or 99.50, not 120.000"
  "document b grant 1 at noon"            => "expected a time such as 45m or 1d2h, not noon"
  "reject by mayor"                       => "mayor isn't on this revision's route"
  "reject by author"                      => "the author doesn't review documents"
  "reject by clerk\nsend-back by finance" => "this revision already has an objection"
  "revise to 5 after 1h"                  => "only a revision that's sent back can be revised"
  "reject by clerk\nrevise to 5 after 1h" => "only a revision that's sent back can be revised"
  "withdraw at 59m"                       => "that's before the document is submitted"
  "withdraw at 1h"                        => "nothing"
  "withdraw at 1h\nwithdraw at 2h"        => "this document is already withdrawn"
}

expect mistake("review cook 1h").starts_with("an office is one of author, clerk, ")
expect mistake("stamp it").starts_with("a line starts with one of document, send-back, ")

// The cents that a word spells in plain digits, with at most two after the point.
fn cents_in(word: Str) -> Int? {
  var cents = 0, digits = 0, places: Int? = none
  for c in word.bytes {
    if c == '.' and places is none {
      places = 0
      continue
    }

    cents = cents * 10 + Int(try c.to_digit(10))
    digits += 1
    places = places.map(count => count + 1)
  }

  decimals = places else 0
  if digits == 0 or decimals > 2 { return none }
  cents * 10.pow(2 - decimals)
}

fn latest_cents(text: Str) -> Int? {
  scenario = parse(text) catch _ { return none }
  scenario.documents[0].drafts.last()?.terms.amount.units
}

fn is_misread(word: Str) -> Bool {
  first = "document a grant {word} at 0m"
  revised = "document a grant 1 at 0m\nsend-back by clerk\nrevise to {word} after 0m"
  latest_cents(first) != cents_in(word) or latest_cents(revised) != cents_in(word)
}

// The amount chooses the route, so a word that could be meant in two ways has to be refused.
test "an amount is read as its plain digits say, or else refused" {
  var words: List<Text> = [""], misread = List<Text>()
  for _ in 0..5 {
    words = words.flat_map(word => "019.,e+-".char_list().map(c => "{word}{c}"))
    misread.append(words.filter(word => is_misread(word)))
  }

  expect misread == []
}

expect parse([0xff]) fails Mistake { line_number: 1, message: "this isn't UTF-8" }

test "a generated scenario reads back as it's written" (seed: Int) {
  var rng = random.new(seed)
  plan = generated.any_scenario(edit rng)
  expect parse(generated.written(plan)) == plan
}

// These lines as editors might save them, with a comment on about half. Any line may have been the
// first of a file, since files can be joined, and so may have a byte-order mark.
fn saved(lines: [Str], edit rng: random.Rng) -> Text {
  endings: List<Str> = ["\n", "\r\n", "\r", "\u{b}", "\u{c}", "\u{85}", "\u{2028}", "\u{2029}"]
  var text = ""
  for line in lines {
    mark = if rng.chance(0.2) { "\u{feff}" } else { "" }
    comment = if rng.chance(0.5) { "# loss 5%" } else { "" }
    text.add("{mark}{line} {comment}{endings[rng.below(endings.size)]}")
  }

  text
}

test "however a scenario is saved, every line is read and counted" (seed: Int) {
  var rng = random.new(seed)
  plan = generated.any_scenario(edit rng)
  text = generated.written(plan)
  var lines = text.lines()
  expect parse(saved(lines, edit rng)) == plan

  at = rng.below(lines.size)
  lines.insert(at, "loss")
  expect parse(saved(lines, edit rng)) fails Mistake {
    line_number: at + 1,
    message: "expected `loss N%`",
  }
}
