import random
import ./generated
import ./names { clerk, finance, mayor, purchase }
import ./paper
import ./writer

test "a document's lines apply to its latest revision" {
  scenario = parse("""
    review mayor 2h  # She's busy.

    document roof purchase 48000 at 5m
      send-back by mayor
      expires at 3h
      revise to 9500.50 after 1h
      reject by finance
      withdraw at 1d
    """)
  expect scenario.documents == [
    Document {
      name: "roof",
      submit_at: 5,
      drafts: [
        Draft {
          terms: Terms { kind: purchase, amount: 48_000 },
          objection: Objection { desk: mayor, decision: :send_back },
        },
        Draft {
          terms: Terms { kind: purchase, amount: 9_500.50 },
          wait: 60,
          objection: Objection { desk: finance, decision: :reject },
        },
      ],
      withdraw_at: 1440,
      expires_at: 180,
    },
  ]
  expect scenario.review_time(mayor) == 120 and scenario.review_time(clerk) == 20
}

test "a line about a document has to follow one" {
  expect parse("\n{each("withdraw", "expires")} at 1h") fails Mistake {
    line_number: 2,
    message: "this has to follow a document",
  }
}

expect parse("reject by cook") fails Mistake {
  line_number: 1,
  message: "this has to follow a document",
}

// The first mistake in a whole scenario, after its line's number.
fn first_mistake(text: Str) -> Text {
  _ = parse(text) catch e { return "{e.line_number}: {e.message}" }
  "nothing"
}

// This document needs the clerk and finance.
const line_1 = "document a purchase 900 at 1h\n"

test first_mistake {
  "{line_1}loss 100%"                             => "2: nothing could ever finish at 100%"
  "{line_1}crashes 100%"                          => "2: nothing could ever finish at 100%"
  "{line_1}outage mayor from 2h to 1h"            => "2: this has to end after it starts"
  "{line_1}loss 5"                                => "2: expected a chance from 0% to 100%, not 5"
  "{line_1}repeats 101%"                          => "2: expected a chance from 0% to 100%, not 101%"
  "{line_1}delay 5m to 4m"                        => "2: the shorter delay comes first"
  "{line_1}cut clerk clerk from 1h to 2h"         => "2: a cut is between two different offices"
  "{line_1}cut clerk mayor from 1h to 1h"         => "2: this has to end after it starts"
  "{line_1}document a\u{1b} grant 1 at 0m"        => "2: a name can't have a control character"
  "{line_1}reject by clerk\r\n"                   => "nothing"
  "{line_1}document a grant 1 at 0m"              => "2: there's already a document named a"
  "{line_1}document b grant 1"                    => "2: expected `document NAME KIND AMOUNT at TIME`"
  "{line_1}document b gift 1 at 0m"               => "2: a kind is one of purchase, grant, contract, permit, not gift"
  "{line_1}document b grant -1 at 0m"             => "2: expected an amount such as 1200 or 99.50, not -1"
  "{line_1}document b grant 0.001 at 0m"          => "2: expected an amount such as 1200 or 99.50, not 0.001"
  "{line_1}document b grant 120.000 at 0m"        => "2: expected an amount such as 1200 or 99.50, not 120.000"
  "{line_1}document b grant 1 at noon"            => "2: expected a time such as 45m or 1d2h, not noon"
  "{line_1}reject by mayor"                       => "2: mayor isn't on this revision's route"
  "{line_1}reject by author"                      => "2: the author doesn't review documents"
  "{line_1}reject by clerk\nsend-back by finance" => "3: this revision already has an objection"
  "{line_1}revise to 5 after 1h"                  => "2: only a revision that's sent back can be revised"
  "{line_1}reject by clerk\nrevise to 5 after 1h" => "3: only a revision that's sent back can be revised"
  "{line_1}withdraw at 59m"                       => "2: that's before the document is submitted"
  "{line_1}withdraw at 1h"                        => "nothing"
  "{line_1}withdraw at 1h\nwithdraw at 2h"        => "3: this document is already withdrawn"
  "{line_1}expires at 59m"                        => "2: a document has to expire later than it's submitted"
  "{line_1}expires at 1h"                         => "2: a document has to expire later than it's submitted"
  "{line_1}expires at 61m"                        => "nothing"
  "{line_1}expires at 2h\nexpires at 2h"          => "3: this document already has an expiry"
  "{line_1}expires at noon"                       => "2: expected a time such as 45m or 1d2h, not noon"
  "{line_1}expires 2h"                            => "2: expected `expires at TIME`"
}

expect first_mistake("{line_1}review cook 1h").starts_with("2: an office is one of author, clerk, ")

test "the message for an unknown first word lists every word" {
  words = "route, via, document, send-back, reject, revise, withdraw, expires, review, loss, "
    + "repeats, delay, cut, outage, crashes"
  expect first_mistake("{line_1}stamp it") == "2: a line starts with one of {words}, not stamp"
}

// Mistakes in a town's own routes, and in the lines that go by them.
test first_mistake {
  "# ours\n\nroute a\n\n# first\nvia x\nloss 1%" => "nothing"
  "loss 1%\nroute a\nvia x"                      => "2: routes come before every other kind of line"
  "route a\nvia x\nloss 1%\nvia y"               => "4: routes come before every other kind of line"
  "route a\nvia x\nloss 1%\nroute b\nvia x"      => "4: routes come before every other kind of line"
  "\nvia x"                                      => "2: this has to follow a route"
  "route a"                                      => "1: this route has no `via`"
  "route a\nroute b\nvia x"                      => "1: this route has no `via`"
  "route a\nvia x\nroute b\nloss"                => "3: this route has no `via`"
  "route a\nvia x from 0.01\n"                   => "1: this route lets a small amount pass with no desk"
  "route a\nvia x from 5\nroute B"               => "1: this route lets a small amount pass with no desk"
  "route a\nvia x from 5\nvia y from 0.00"       => "nothing"
  "route a\nvia x from 5\nvia y from -1"         => "3: expected an amount such as 1200 or 99.50, not -1"
  "route a\nvia author"                          => "2: the author doesn't review documents"
  "route a\nvia x\nvia y\nvia x from 5"          => "4: x is already on this route"
  "route a\nvia x\nroute a\nvia y"               => "3: a already has a route, so this needs `at TIME`"
  "route a at 0m\nvia x"                         => "1: a kind's first route has no `at`"
  "route a\nvia x\nroute b at 1h\nvia x"         => "3: a kind's first route has no `at`"
  "route a\nvia x\nroute a at 0m\nvia y"         => "3: this has to start later than the route that it replaces"
  "route a\nvia x\nroute a at 1m\nvia y"         => "nothing"
  "route a\nvia x\nroute a at 1m\nvia y from 1"  => "3: this route lets a small amount pass with no desk"
  "route a\nvia x\nroute a at noon"              => "3: expected a time such as 45m or 1d2h, not noon"
  "route"                                        => "1: expected `route KIND` or `route KIND at TIME`"
  "route a\nvia x from"                          => "2: expected `via DESK` or `via DESK from AMOUNT`"
  "route author\nvia from\nvia via from 1"       => "nothing"
  "route a\nvia x\ndocument d grant 1 at 0m"     => "3: a kind is one of a, not grant"
  "route a\nvia x\nreview clerk 1h"              => "3: an office is one of author, x, not clerk"
  "route a\nvia x\noutage y from 0m to 1h"       => "3: an office is one of author, x, not y"
  "route a\nvia x\ncut x y from 0m to 1h"        => "3: an office is one of author, x, not y"
  "route a\nvia x\nroute b\nvia y\ndocument d a 1 at 0m\nreject by y" => "6: y isn't on this revision's route"
}

expect first_mistake("route a\nvia x\nvai y")
  .starts_with("3: a line starts with one of route, via, document, ")

test "a change has to be later than its own kind's latest, and no other's" {
  routes = "route a\nvia x\nroute a at 2h\nvia y\nroute b\nvia x\n"
  expect first_mistake("{routes}route b at 1h\nvia y\nroute a at 2h1m\nvia x") == "nothing"
  expect first_mistake("{routes}route a at {each("1h", "120m")}\nvia x")
    == "7: this has to start later than the route that it replaces"
}

// Whether this desk may object to a second revision of this amount, of a document with this time.
fn may_object(desk: Str, amount: Str, time: Str) -> Bool {
  routes = """
    route a
      via head
      via early from 10
      via both from 500
    route a at 1h
      via both from 250
      via head
    route a at 2h
      via head
      via both from 750
      via late from 20
    route b
      via other
    """
  document = "document d a 1000 at {time}\nsend-back by head\nrevise to {amount} after 5h"
  answer = first_mistake("{routes}\n{document}\nreject by {desk}")
  expect answer == "nothing" or answer == "17: {desk} isn't on this revision's route"
  answer == "nothing"
}

test may_object {
  "head", "0", "5h"      => true
  "early", "9.99", "59m" => false
  "early", "10", "59m"   => true
  "early", "10", "1h"    => false
  "both", "249.99", "0m" => false
  "both", "250", "0m"    => true
  "both", "250", "119m"  => true
  "both", "749.99", "2h" => false
  "both", "750", "2h"    => true
  "late", "19.99", "0m"  => false
  "late", "20", "0m"     => true
  "late", "20", "5h"     => true
  "other", "1000", "0m"  => false
}

// The document is due in the minute of a change or next to it, and the objection is on its first
// revision or its second.
test "a desk may object exactly if the revision could be signed with it on its route" (seed: Int) {
  var rng = random.new(seed)
  town = generated.any_town(edit rng)
  kind = rng.below(town.kinds.size)
  policies = town.kinds.value_at(kind).policies
  time = max(policies[rng.below(policies.size)].since + rng.between(-1, 1), 0)
  start = "{writer.written_routes(town)}document d {town.kinds.key_at(kind)}"
  first_desk = paper.route_on_paper(town, Terms { kind, amount: 0 }, time).offices()[1]
  for amount in generated.amounts {
    var reachable = Set<Office>()
    for signed_at in time..=policies[policies.size - 1].since + 1 {
      reachable.extend(paper.route_on_paper(town, Terms { kind, amount }, signed_at).offices())
    }

    first = "{start} {amount} at {time}m"
    second = "{start} 0 at {time}m\nsend-back by {town.name_of(first_desk)}\n"
      + "revise to {amount} after {rng.below(600)}m"
    for desk in town.offices()[1..] {
      name = town.name_of(desk)
      for lines in [first, second] {
        text = "{lines}\n{if rng.chance(0.5) { "reject" } else { "send-back" }} by {name}"
        refusal = "{text.lines().size}: {name} isn't on this revision's route"
        expect first_mistake(text) == if reachable.has(desk) { "nothing" } else { refusal }
      }
    }
  }
}

test "a kind's or a desk's name is up to 24 of a-z, 0-9 and -, and starts with a letter" {
  for name in ["a", "z09-", "a--b", "abcdefghijklmnopqrstuvwx"] {
    expect first_mistake("route {name}\nvia {name}") == "nothing"
  }

  for name in [
    "Head", "heaD", "1st", "-a", "a_b", "a.b", "café", "é", "abcdefghijklmnopqrstuvwxy",
  ] {
    message = "a name is a letter from a-z and up to 23 more of a-z, 0-9 and -, not {name}"
    expect first_mistake("route {name}\nvia x") == "1: {message}"
    expect first_mistake("route a\nvia {name}") == "2: {message}"
    expect first_mistake("route a\nvia {name} from 0") == "2: {message}"
  }
}

test "a scenario has at most 50 desks, however often they're named" {
  vias = List.filled_by(50, id => "via d{id}\n").join("")
  expect parse("route a\n{vias}route b\n{vias}").town.desks.size == 50
  expect first_mistake("route a\n{vias}route b\nvia d0\nvia d50")
    == "54: a scenario has at most 50 desks"
}

// The cents that a word spells in plain digits, with at most two after the point.
fn cents_in(word: Str) -> Int? {
  var cents = 0, digits = 0, places: Int? = none
  for c in word.bytes {
    if c == '.' and places is none {
      places = 0
      continue
    }

    cents = cents * 10 + Int(try c.to_digit(10))
    digits += 1
    places = places.map(count => count + 1)
  }

  decimals = places else 0
  if digits == 0 or decimals > 2 { return none }
  cents * 10.pow(2 - decimals)
}

fn latest_cents(text: Str) -> Int? {
  scenario = parse(text) catch _ { return none }
  scenario.documents[0].drafts.last()?.terms.amount.units
}

fn is_misread(word: Str) -> Bool {
  first = "document a grant {word} at 0m"
  revised = "document a grant 1 at 0m\nsend-back by clerk\nrevise to {word} after 0m"
  latest_cents(first) != cents_in(word) or latest_cents(revised) != cents_in(word)
}

// The amount chooses the route, so a word that could be meant in two ways has to be refused.
test "an amount is read as its plain digits say, or else refused" {
  var words: List<Text> = [""], misread = List<Text>()
  for _ in 0..5 {
    words = words.flat_map(word => "019.,e+-".char_list().map(c => "{word}{c}"))
    misread.append(words.filter(word => is_misread(word)))
  }

  expect misread == []
}

expect parse([0xff]) fails Mistake { line_number: 1, message: "this isn't UTF-8" }

test "a generated scenario reads back as it's written" (seed: Int) {
  var rng = random.new(seed)
  for mix in generated.Mix.all {
    plan = generated.any_scenario(mix, edit rng)
    expect parse(writer.written(plan)) == plan
  }
}

// These lines as editors might save them, with a comment on about half. Any line may have been the
// first of a file, since files can be joined, and so may have a byte-order mark.
fn saved(lines: [Str], edit rng: random.Rng) -> Text {
  endings: List<Str> = ["\n", "\r\n", "\r", "\u{b}", "\u{c}", "\u{85}", "\u{2028}", "\u{2029}"]
  var text = ""
  for line in lines {
    mark = if rng.chance(0.2) { "\u{feff}" } else { "" }
    comment = if rng.chance(0.5) { "# loss 5%" } else { "" }
    text.add("{mark}{line} {comment}{endings[rng.below(endings.size)]}")
  }

  text
}

test "however a scenario is saved, every line is read and counted" (seed: Int) {
  var rng = random.new(seed)
  plan = generated.any_scenario(:standard_town, edit rng)
  text = writer.written(plan)
  var lines = text.lines()
  expect parse(saved(lines, edit rng)) == plan

  at = rng.below(lines.size)
  lines.insert(at, "loss")
  expect parse(saved(lines, edit rng)) fails Mistake {
    line_number: at + 1,
    message: "expected `loss N%`",
  }
}
