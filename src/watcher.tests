// Follows a run by what a bystander would see, and holds every step to the rules in NOTES.md. The
// times are written out again here, so that a slip in the simulation's isn't shared.
import ./hall { Hall }
import ./node { DocumentId, Message, Minute, Record, Revision, Stage }
import ./route { Office }
import ./scenario { Scenario }
import ./simulation { Happening }

pub type Watcher {
  plan: Scenario,
  now: Minute = 0,
  down_since: Map<Office, Minute> = Map(),
  records: Map<(Office, Revision), Record> = Map(),
  // when each open record next needs its office to act
  due: Map<(Office, Revision), Minute> = Map(),
  withdrawn: Set<DocumentId> = Set(),
}

pub fn Watcher.new(take plan: Scenario) -> Watcher { Watcher { plan } }

pub fn is_cut(plan: Scenario, message: Message, now: Minute) -> Bool {
  plan.network.cuts.any(
    cut => cut.period.from <= now < cut.period.to
      and Set.of([cut.one, cut.other]) == Set.of([message.from, message.to])
  )
}

pub fn Watcher.see_step(edit self, now: Minute, happenings: [Happening]) {
  expect now >= @now
  @now = now
  @expect_nothing_overdue()
  for happening in happenings {
    match happening {
      :saved(office, revision, record) => @see_save(office, revision, record)
      :withdrew(document) => @see_withdrawal(document)
      :sent(message, copies) => @see_send(message, copies)
      :missed(message) => expect @down_since.has(message.to)
      :went_down(office) => @see_outage(office)
      :came_up(office) => @see_restart(office)
    }
  }
}

// The disks hold just what was seen to be saved, and the author made every withdrawal.
pub fn Watcher.see_end(self, hall: Hall) {
  expect @due.is_empty() and @down_since.is_empty()
  expect Office.all.sum(office => hall.node(office).ledger.size) == @records.size
  for (office, revision), record in @records {
    expect hall.node(office).ledger.get(revision) == record
  }

  for id, document in @plan.documents {
    expect @withdrawn.has(id) == (document.withdraw_at is not none)
  }
}

fn Watcher.expect_nothing_overdue(self) {
  for (office, _), due in @due { expect @now <= due or @down_since.has(office) }
  for office, since in @down_since { expect @now <= since + 10 or @is_in_outage(office, @now - 1) }

  for id, document in @plan.documents {
    if document.withdraw_at is some(time) and time < @now {
      expect @withdrawn.has(id) or @down_since.has(:author)
    }
  }
}

fn Watcher.is_in_outage(self, office: Office, time: Minute) -> Bool {
  @plan.outages.any(
    outage => outage.office == office and outage.period.from <= time < outage.period.to
  )
}

fn Watcher.expect_up(self, office: Office) {
  expect not @down_since.has(office) and not @is_in_outage(office, @now)
}

fn Watcher.see_outage(edit self, office: Office) {
  expect not @down_since.has(office) and (@plan.crashes > 0 or @is_in_outage(office, @now))
  @down_since[office] = @now
}

fn Watcher.see_restart(edit self, office: Office) {
  since = @down_since.swap_remove(office) else panic("only a node that's down comes up")
  @expect_up(office)
  expect @now == since + 10 or @is_in_outage(office, @now - 1)
  for (holder, revision), record in copy @records {
    if holder == office { @take_up(office, revision, record.stage) }
  }
}

// A review starts from the beginning, and a pledged office speaks at once.
fn Watcher.take_up(edit self, office: Office, revision: Revision, stage: Stage) {
  match stage {
    :in_tray => @due[(office, revision)] = @now + @plan.review_time(office)
    :forwarded | :chasing => @due[(office, revision)] = @now
    :closed(_) => _ = @due.swap_remove((office, revision))
  }
}

fn Watcher.see_save(edit self, office: Office, revision: Revision, record: Record) {
  @expect_up(office)
  expect record.since == @now
  was = @records.get((office, revision))?.stage
  is_caught = record.stage is :closed(outcome) and outcome.verdict is :withdrawn
  if was is some(:in_tray) and not is_caught { expect @due.get((office, revision)) == @now }
  if is_caught or record.stage is :chasing { expect @withdrawn.has(revision.document) }
  if office is :author and was is none { expect not @withdrawn.has(revision.document) }
  @records[(office, revision)] = record
  @take_up(office, revision, record.stage)
}

fn Watcher.see_withdrawal(edit self, document: DocumentId) {
  @expect_up(:author)
  expect @plan.documents[document].withdraw_at is some(time) and time <= @now
  @withdrawn.add(document)
}

fn Watcher.see_send(edit self, message: Message, copies: Size) {
  Message { from, revision, word, .. } = message
  @expect_up(from)
  if is_cut(@plan, message, @now) {
    expect copies == 0
  } else {
    expect copies > 0 or @plan.network.loss > 0
  }

  stage = @records[(from, revision)].stage
  match word {
    :outcome(outcome) => expect stage == :closed(outcome)
    :folder => {
      expect stage is :forwarded and not (from is :author and @withdrawn.has(revision.document))
      @see_repeat(message, 60)
    }
    :withdrawal => {
      expect stage is :chasing
      @see_repeat(message, 10)
    }
  }
}

fn Watcher.see_repeat(edit self, message: Message, interval: Minute) {
  edit due = @due[(message.from, message.revision)]
  expect due == @now
  due = @now + interval
}
