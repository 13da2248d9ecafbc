// Follows a run by what a bystander would see, and holds every step to the rules in NOTES.md. The
// times are written out again here, so that a slip in the simulation's isn't shared.
import ./hall { Hall }
import ./minutes { Span, Time }
import ./node { DocumentId, Message, Outcome, Record, Revision, Stage, Word }
import ./paper { route_on_paper }
import ./route { Office, Route }
import ./scenario { Document, Scenario }
import ./simulation { Happening }

pub type Watcher {
  plan: Scenario,
  now: Time = 0,
  down_since: Map<Office, Time> = Map(),
  records: Map<(Office, Revision), Record> = Map(),
  // when each open record next needs its office to act
  due: Map<(Office, Revision), Time> = Map(),
  withdrawn: Set<DocumentId> = Set(),
  // the withdrawals that waited for the author's node, in order, until it's seen to save them
  waited: List<DocumentId> = [],
  submit_at: Map<DocumentId, Time>,  // when each document's next revision is due
  on_their_way: List<Trip> = [],
  restarted_at: Map<Office, Time> = Map(),
}

// A message that wasn't lost, and the first and last minutes in which it may arrive.
type Trip { message: Message, earliest: Time, latest: Time }

pub fn Watcher.new(take plan: Scenario) -> Watcher {
  var submit_at = Map<DocumentId, Time>()
  for id, document in plan.documents { submit_at[id] = document.submit_at }
  Watcher { plan, submit_at }
}

pub fn is_cut(plan: Scenario, message: Message, now: Time) -> Bool {
  plan.network.cuts.any(
    cut => cut.period.from <= now < cut.period.to
      and Set.of([cut.one, cut.other]) == Set.of([message.from, message.to])
  )
}

pub fn is_in_outage(plan: Scenario, office: Office, time: Time) -> Bool {
  plan.outages.any(
    outage => outage.office == office and outage.period.from <= time < outage.period.to
  )
}

fn is_good_at(document: Document, time: Time) -> Bool {
  document.expires_at is not some(expiry) or time < expiry
}

pub fn Watcher.see_step(edit self, now: Time, happenings: [Happening]) {
  expect now >= @now
  @now = now
  @expect_nothing_overdue()
  @on_their_way.retain(trip => now <= trip.latest)
  @submit_at.retain((id, _) => is_good_at(@plan.documents[id], now))
  for at, happening in happenings {
    match happening {
      :saved(office, revision, record) => @see_save(office, revision, record)
      :withdrew(document) => @see_withdrawal(document)
      :sent(message, copies) => @see_send(message, copies)
      :missed(message) => {
        expect @down_since.has(message.to)
        @expect_arrival(message.to, message.revision, message.word)
      }
      :went_down(office) => @see_outage(office, happenings[..at].last())
      :came_up(office) => @see_restart(office)
    }
  }

  expect @waited.is_empty() or @down_since.has(:author)
  if happenings is [:came_up(:author), ..] { @expect_restart_in_order(happenings) }
}

// The withdrawals that waited come first, then the repeats, and then the submissions.
fn Watcher.expect_restart_in_order(self, happenings: [Happening]) {
  var phases = List<Int>()
  for at, happening in happenings {
    match happening {
      :withdrew(_) => phases.push(1)
      :sent(_, _) if happenings[at - 1] is not :saved(_, _, _) => phases.push(2)
      :saved(_, _, record) if record.stage is :forwarded => phases.push(3)
      else => {}
    }
  }

  expect phases.is_sorted()
  if not @waited.is_empty() { expect phases.all(phase => phase == 1) }
}

// The disks hold just what was seen to be saved, and the author made every withdrawal.
pub fn Watcher.see_end(self, hall: Hall) {
  expect @due.is_empty() and @submit_at.is_empty() and @down_since.is_empty()
  expect @plan.town.offices().sum(office => hall.node(office).ledger.size) == @records.size
  for (office, revision), record in @records {
    expect hall.node(office).ledger.get(revision) == record
  }

  for id, document in @plan.documents {
    expect @withdrawn.has(id) == (document.withdraw_at is not none)
  }
}

fn Watcher.expect_nothing_overdue(self) {
  for (office, _), due in @due { expect @now <= due or @down_since.has(office) }
  for (desk, revision), _ in @due { expect not @has_waited_too_long(desk, revision) }
  for office, since in @down_since {
    expect @now <= since + 10 or is_in_outage(@plan, office, @now - 1)
  }

  for id, document in @plan.documents {
    if document.withdraw_at is some(time) and time < @now {
      expect @withdrawn.has(id) or @down_since.has(:author)
    }
  }

  for _, time in @submit_at { expect @now <= time or @down_since.has(:author) }
  for trip in @on_their_way {
    expect @now <= trip.latest or not @is_news(trip.message) or @may_have_missed(trip)
  }
}

// A minute ago, the folder had had its review time, and its desk had been up for 20 minutes.
fn Watcher.has_waited_too_long(self, desk: Office, revision: Revision) -> Bool {
  record = @records[(desk, revision)]
  record.stage is :in_tray
    and record.since + @plan.review_time(desk) < @now
    and not @down_since.has(desk)
    and (@restarted_at.get(desk) else 0) + 20 < @now
}

fn Watcher.is_news(self, message: Message) -> Bool {
  record = @records.get((message.to, message.revision)) else return true
  match message.word {
    :folder => false
    :withdrawal => record.stage is :in_tray | :forwarded
    :outcome(_) => record.stage is not :closed(_)
  }
}

fn Watcher.may_have_missed(self, trip: Trip) -> Bool {
  office = trip.message.to
  @down_since.has(office) or (@restarted_at.get(office) is some(time) and trip.earliest <= time)
}

fn Watcher.expect_arrival(self, office: Office, revision: Revision, word: Word) {
  expect @may_arrive(office, revision, word)
}

fn Watcher.may_arrive(self, office: Office, revision: Revision, word: Word) -> Bool {
  @on_their_way.any(
    trip => (trip.message.to, trip.message.revision, trip.message.word) == (office, revision, word)
      and trip.earliest <= @now
  )
}

fn Watcher.expect_up(self, office: Office) {
  expect not @down_since.has(office) and not is_in_outage(@plan, office, @now)
}

fn Watcher.see_outage(edit self, office: Office, previous: Happening?) {
  expect not @down_since.has(office)
  if not is_in_outage(@plan, office, @now) {
    has_just_saved = previous is some(happening) and saver(happening) == office
    expect @plan.crashes > 0 and (has_just_saved or @has_something_to_save(office))
  }

  @down_since[office] = @now
}

// The office whose save this is, if it's one.
pub fn saver(happening: Happening) -> Office? {
  match happening {
    :saved(office, _, _) => office
    :withdrew(_) => :author
    else => none
  }
}

fn Watcher.has_something_to_save(self, office: Office) -> Bool {
  has_news = @on_their_way.any(
    trip => trip.message.to == office and trip.earliest <= @now and @is_news(trip.message)
  )
  has_errand = @submit_at.any((_, time) => time <= @now) or @unsaved_withdrawals(@now).size > 0
  ends_review =
    @due.any((key, due) => key.0 == office and due == @now and @records[key].stage is :in_tray)
  has_news or if office is :author { has_errand } else { ends_review }
}

fn Watcher.see_restart(edit self, office: Office) {
  since = @down_since.swap_remove(office) else panic("only a node that's down comes up")
  @expect_up(office)
  expect @now == since + 10 or is_in_outage(@plan, office, @now - 1)
  @restarted_at[office] = @now
  for (holder, revision), record in copy @records {
    if holder == office { @take_up(office, revision, record) }
  }

  // An outage ends before this minute's withdrawals are made, and a crash ends after them.
  if office is :author {
    is_crash = @now == since + 10 and not is_in_outage(@plan, office, since)
    @waited = @unsaved_withdrawals(through: if is_crash { @now } else { @now - 1 })
  }
}

fn Watcher.unsaved_withdrawals(self, through: Time) -> List<DocumentId> {
  var made = List<(Time, DocumentId)>()
  for id, document in @plan.documents {
    if document.withdraw_at is some(time) and time <= through and not @withdrawn.has(id) {
      made.push((time, id))
    }
  }

  made.sorted().map(((_, id)) => id)
}

// The author has withdrawn the document, whether or not the node has saved that yet.
fn Watcher.is_unwanted(self, document: DocumentId) -> Bool {
  @withdrawn.has(document) or @waited.has(document)
}

// A short review starts from the beginning, and a long one ends when it would have, but not within
// 20 minutes. Either stops at the expiry. A pledged office speaks at once.
fn Watcher.take_up(edit self, office: Office, revision: Revision, record: Record) {
  match record.stage {
    :in_tray => {
      time = @plan.review_time(office)
      reviewed = if time <= 20 { @now + time } else { max(record.since + time, @now + 20) }
      var end = @now
      while end < reviewed and is_good_at(@plan.documents[revision.document], end) { end += 1 }
      @due[(office, revision)] = end
    }
    :forwarded | :chasing => @due[(office, revision)] = @now
    :closed(_) => _ = @due.swap_remove((office, revision))
  }
}

fn Watcher.see_save(edit self, office: Office, revision: Revision, record: Record) {
  @expect_up(office)
  expect record.since == @now
  expect revision.route.offices().has(office)
  expect office is :author or @records.has((:author, revision))
  was = @records.get((office, revision))?.stage
  is_caught = record.stage is :closed(outcome) and outcome.verdict is :withdrawn
  if was is some(:in_tray) and not is_caught { expect @due.get((office, revision)) == @now }
  if office is not :author and is_decision(office, record.stage) {
    expect was is some(:in_tray)
    expect @records[(office, revision)].since + @plan.review_time(office) <= @now
  }

  if is_caught or record.stage is :chasing { expect @withdrawn.has(revision.document) }
  if word_behind(office, record.stage) is some(word) { @expect_arrival(office, revision, word) }
  @expect_expiry_kept(office, revision, was, record)
  if office is :author { @see_authors_save(revision, was, record.stage) }
  @records[(office, revision)] = record
  @take_up(office, revision, record)
}

// From the minute of the expiry, and never before, a desk that hasn't decided can only expire it.
fn Watcher.expect_expiry_kept(
  self,
  office: Office,
  revision: Revision,
  was: Stage?,
  record: Record,
) {
  document = @plan.documents[revision.document]
  if record.stamp is some(time) { expect is_good_at(document, time) }
  is_expired = record.stage is :closed(outcome) and outcome.verdict is :expired
  if is_good_at(document, @now) {
    expect not is_expired
  } else if was is none | some(:in_tray) {
    expect office is not :author
      and record.stage == :closed(Outcome { verdict: :expired, by: office })
    if was is none {
      expect @may_arrive(office, revision, :folder) or @may_arrive(office, revision, :withdrawal)
    }
  }
}

fn is_decision(desk: Office, stage: Stage) -> Bool {
  match stage {
    :closed(outcome) => outcome.by == desk and outcome.verdict is :approved | :sent_back | :rejected
    else => stage is :forwarded
  }
}

// What an office must have just heard, to save this stage.
fn word_behind(office: Office, stage: Stage) -> Word? {
  match stage {
    :in_tray => :folder
    :chasing if office is not :author => :withdrawal
    :closed(outcome) if outcome.by != office => :outcome(outcome)
    :closed(outcome) if outcome.verdict is :withdrawn => :withdrawal
    else => none
  }
}

fn Watcher.see_authors_save(edit self, revision: Revision, was: Stage?, stage: Stage) {
  id = revision.document
  if was is none {
    expect not @is_unwanted(id)
    route = route_on_paper(@plan.town, revision.terms, @now)
    expect revision.route.value == Route { ..route, expires_at: @plan.documents[id].expires_at }
    time = @submit_at.swap_remove(id) else panic("a revision is signed only if one is due")
    expect time <= @now and @submit_at.all((_, other) => time <= other)
  }

  is_sent_back = stage is :closed(outcome) and outcome.verdict is :sent_back
  if is_sent_back
      and not @withdrawn.has(id)
      and @plan.documents[id].drafts.get(revision.number) is some(next)
      and is_good_at(@plan.documents[id], @now + next.wait) {
    @submit_at[id] = @now + next.wait
  }
}

fn Watcher.see_withdrawal(edit self, document: DocumentId) {
  @expect_up(:author)
  expect @plan.documents[document].withdraw_at is some(time) and time <= @now
  if not @waited.is_empty() { expect @waited.remove(0) == document }
  @withdrawn.add(document)
  _ = @submit_at.swap_remove(document)
}

fn Watcher.see_send(edit self, message: Message, copies: Size) {
  Message { from, revision, word, .. } = message
  @expect_up(from)
  offices = revision.route.offices()
  place = offices.find(from) else panic("only an office on the route speaks of a revision")
  expect message.to == offices[if word is :outcome(_) { place - 1 } else { place + 1 }]
  if is_cut(@plan, message, @now) {
    expect copies == 0
  } else {
    expect copies > 0 or @plan.network.loss > 0
  }

  delay = @plan.network.delay
  if copies > 0 {
    @on_their_way.push(Trip { message, earliest: @now + delay.least, latest: @now + delay.most })
  }

  stage = @records[(from, revision)].stage
  match word {
    :outcome(outcome) => expect stage == :closed(outcome)
    :folder => {
      expect stage is :forwarded and not (from is :author and @is_unwanted(revision.document))
      @see_repeat(message, 60)
    }
    :withdrawal => {
      expect stage is :chasing
      @see_repeat(message, 10)
    }
  }
}

fn Watcher.see_repeat(edit self, message: Message, interval: Span) {
  edit due = @due[(message.from, message.revision)]
  expect due == @now
  due = @now + interval
}
