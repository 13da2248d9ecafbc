// Reads a scenario, which says what the people do and what goes wrong. README.md has the format.
part route_lines

import unicode
import ./minutes { Span, Time }
import ./network { Cut, Delay, Risk, Network, Percent, Period }
import ./node { Decision }
import ./route { Amount, KindId, Money, Office, Terms, max_desks }
import ./standard { standard_town }
import ./town { Policy, Procedure, Town, Via, covers_every_amount }

// One revision as the author will submit it, `wait` after hearing that the last was sent back. The
// first has nothing to wait for.
pub data Draft { terms: Terms, wait: Span = 0, objection: Objection? = none }

pub data Objection { desk: Office, decision: Decision }

pub data Document {
  name: Text,
  submit_at: Time,  // the document's own time, when its first draft is due
  drafts: List<Draft>,
  withdraw_at: Time? = none,
  expires_at: Time? = none,
} where drafts.size > 0 and drafts[0].wait == 0

pub data Outage { office: Office, period: Period }

pub data Scenario {
  town: Town = standard_town(),
  documents: List<Document> = [],
  review_times: Map<Office, Span> = Map(),
  network: Network = Network {},
  outages: List<Outage> = [],
  crashes: Risk = 0,  // A node runs this risk just before each save, and again just after it.
}

pub data Mistake { line_number: Int, message: Text }

type BadLine { message: Text }

const default_review_time = 20

pub fn Scenario.review_time(self, desk: Office) -> Span {
  @review_times.get(desk) else default_review_time
}

// A desk approves unless the scenario says otherwise.
pub fn Draft.decision_at(self, desk: Office) -> Decision {
  if @objection is some(objection) and objection.desk == desk {
    objection.decision
  } else {
    :approve
  }
}

pub fn parse(bytes: [u8]) -> Scenario {
  var reader = Reader {}
  for index, line in with_plain_line_breaks(bytes).split('\n').list() {
    reader.read_line(line, index + 1) catch BadLine(bad) {
      fail Mistake { line_number: index + 1, message: bad.message }
    }
  }

  reader.end_route()
  reader.scenario
}

// Whatever an editor may show as a new line has to end a comment. CR LF is first, to count as one.
const line_breaks: List<Text> = ["\r\n", "\r", "\u{b}", "\u{c}", "\u{85}", "\u{2028}", "\u{2029}"]

fn with_plain_line_breaks(bytes: [u8]) -> List<u8> {
  var plain = copy bytes
  for line_break in line_breaks { plain = plain.replace(line_break, "\n") }
  plain
}

type Reader {
  scenario: Scenario = Scenario {},
  names: Set<Text> = Set(),  // the documents' names, in NFC
  place: Place = :top,
}

// Where the reader is in the file, which may begin with routes.
type Place =
  | top  // It has seen only blank lines and comments.
  | in_route(OpenRoute)
  | past_routes

fn Reader.read_line(edit self, line: [u8], line_number: Int) {
  text = line.cut('#').0.utf8() else fail BadLine { message: "this isn't UTF-8" }

  // A byte-order mark may begin any line, if files were joined.
  words = text.trim_prefix("\u{feff}").words().list()
  first = words.first() else return
  @move_on(first)
  match words {
    ["route", kind] => @start_route(read_name(kind), none, line_number)
    ["route", kind, "at", time] => @start_route(read_name(kind), read_time(time), line_number)
    ["via", desk] => @add_via(read_name(desk), 0)
    ["via", desk, "from", amount] => @add_via(read_name(desk), read_amount(amount))
    ["document", name, kind, amount, "at", time] => @add_document(name, kind, amount, time)
    ["send-back", "by", desk] => @object(desk, :send_back)
    ["reject", "by", desk] => @object(desk, :reject)
    ["revise", "to", amount, "after", time] =>
      @last_document().revise(read_amount(amount), read_time(time))
    ["withdraw", "at", time] => @last_document().withdraw(read_time(time))
    ["expires", "at", time] => @last_document().set_expiry(read_time(time))
    ["review", desk, time] => @scenario.review_times[@read_desk(desk)] = read_time(time)
    ["loss", chance] => @scenario.network.loss = read_risk(chance)
    ["repeats", chance] => @scenario.network.repeats = read_percent(chance)
    ["delay", least, "to", most] => @scenario.network.delay = read_delay(least, most)
    ["cut", one, other, "from", from, "to", to] =>
      @scenario.network.cuts.push(@read_cut(one, other, read_period(from, to)))
    ["outage", office, "from", from, "to", to] =>
      @scenario.outages.push(Outage { office: @read_office(office), period: read_period(from, to) })
    ["crashes", chance] => @scenario.crashes = read_risk(chance)
    else => fail BadLine { message: expected_form(first) }
  }
}

// Gets ready for a line that starts with this word. Any line but a `via` ends the open route.
fn Reader.move_on(edit self, first_word: Str) {
  if @place is :past_routes {
    if first_word is not "route" | "via" { return }
    fail BadLine { message: "routes come before every other kind of line" }
  }

  // A town that gives its own routes has none of the standard ones.
  if @place is :top and first_word == "route" { @scenario.town = Town {} }
  if first_word != "via" { @end_route() }
}

const forms: List<Text> = [
  "route KIND",
  "route KIND at TIME",
  "via DESK",
  "via DESK from AMOUNT",
  "document NAME KIND AMOUNT at TIME",
  "send-back by DESK",
  "reject by DESK",
  "revise to AMOUNT after TIME",
  "withdraw at TIME",
  "expires at TIME",
  "review DESK TIME",
  "loss N%",
  "repeats N%",
  "delay TIME to TIME",
  "cut OFFICE OFFICE from TIME to TIME",
  "outage OFFICE from TIME to TIME",
  "crashes N%",
]

fn expected_form(first_word: Str) -> Text {
  by_word = forms.group_by(form => Text(form.cut(' ').0))
  matching = by_word.get(first_word)
    else return "a line starts with one of {by_word.keys().join(", ")}, not {first_word}"
  "expected `{matching.join("` or `")}`"
}

fn Reader.add_document(edit self, name: Str, kind: Str, amount: Str, time: Str) {
  if name.char_list().any(c => c.is_unsafe_to_print()) {
    fail BadLine { message: "a name can't have a control character" }
  }

  key = unicode.nfc(name)
  if @names.has(key) {
    fail BadLine { message: "there's already a document named {name}" }
  }

  @names.add(key)
  terms = Terms { kind: @read_kind(kind), amount: read_amount(amount) }
  submit_at = read_time(time)
  @scenario.documents.push(Document { name, submit_at, drafts: [Draft { terms }] })
}

fn Reader.last_document(self) -> edit Document fails BadLine {
  if @scenario.documents.is_empty() { fail BadLine { message: "this has to follow a document" } }
  @scenario.documents[@scenario.documents.size - 1]
}

fn Reader.object(edit self, name: Str, decision: Decision) {
  latest = @last_document().drafts.size - 1
  desk = @read_desk(name)
  draft = @last_document().drafts[latest]
  if draft.objection is not none {
    fail BadLine { message: "this revision already has an objection" }
  }

  // No revision is signed before the document's own time, but an outage can put any of them off.
  if not @scenario.town.may_need(draft.terms, desk, @last_document().submit_at) {
    fail BadLine { message: "{name} isn't on this revision's route" }
  }

  @last_document().drafts[latest].objection = Objection { desk, decision }
}

fn Document.revise(edit self, amount: Amount, wait: Span) {
  last = @drafts[@drafts.size - 1]
  if last.objection?.decision is not some(:send_back) {
    fail BadLine { message: "only a revision that's sent back can be revised" }
  }

  @drafts.push(Draft { terms: Terms { ..last.terms, amount }, wait })
}

fn Document.withdraw(edit self, time: Time) {
  if @withdraw_at is not none {
    fail BadLine { message: "this document is already withdrawn" }
  }

  if time < @submit_at {
    fail BadLine { message: "that's before the document is submitted" }
  }

  @withdraw_at = time
}

fn Document.set_expiry(edit self, time: Time) {
  if @expires_at is not none {
    fail BadLine { message: "this document already has an expiry" }
  }

  if time <= @submit_at {
    fail BadLine { message: "a document has to expire later than it's submitted" }
  }

  @expires_at = time
}

fn Reader.read_kind(self, word: Str) -> KindId {
  kinds = @scenario.town.kinds
  kinds.position(word)
    else fail BadLine { message: "a kind is one of {kinds.keys().join(", ")}, not {word}" }
}

fn Reader.read_office(self, word: Str) -> Office {
  town = @scenario.town
  town.office_named(word) else {
    names = town.offices().map(office => town.name_of(office))
    fail BadLine { message: "an office is one of {names.join(", ")}, not {word}" }
  }
}

fn Reader.read_desk(self, word: Str) -> Office {
  office = @read_office(word)
  if office is :author {
    fail BadLine { message: "the author doesn't review documents" }
  }

  office
}

// Money.read alone would take 120.000 for 120, where its writer may have meant 120,000.
fn read_amount(word: Str) -> Amount {
  is_plain = word.bytes.all(c => c.is_digit() or c == '.') and (word.cut('.').1 else "").size <= 2
  if is_plain and Money.read(word) is some(money) and Amount.of(money) is some(amount) {
    return amount
  }

  fail BadLine { message: "expected an amount such as 1200 or 99.50, not {word}" }
}

fn read_time(word: Str) -> Span {
  minutes.parse(word)
    else fail BadLine { message: "expected a time such as 45m or 1d2h, not {word}" }
}

fn read_period(start: Str, end: Str) -> Period {
  (from, to) = (read_time(start), read_time(end))
  if from >= to { fail BadLine { message: "this has to end after it starts" } }
  Period { from, to }
}

fn read_delay(shortest: Str, longest: Str) -> Delay {
  (least, most) = (read_time(shortest), read_time(longest))
  if least > most { fail BadLine { message: "the shorter delay comes first" } }
  Delay { least, most }
}

fn Reader.read_cut(self, one: Str, other: Str, period: Period) -> Cut {
  cut = Cut { one: @read_office(one), other: @read_office(other), period }
  if cut.one == cut.other {
    fail BadLine { message: "a cut is between two different offices" }
  }

  cut
}

fn read_percent(word: Str) -> Percent {
  if word.strip_suffix("%") is some(digits)
      and digits.parse_digits(10) is some(number)
      and Percent.of(number) is some(percent) {
    return percent
  }

  fail BadLine { message: "expected a chance from 0% to 100%, not {word}" }
}

fn read_risk(word: Str) -> Risk {
  Risk.of(read_percent(word)) else fail BadLine { message: "nothing could ever finish at 100%" }
}
