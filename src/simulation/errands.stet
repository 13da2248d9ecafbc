// The author's errands, which are withdrawals and submissions. They wait while that node is down,
// but by rule 6 a withdrawal binds the node from the moment that it's made.
part of simulation

// A revision that the author means to submit. The draft is an index into the document's drafts.
data Submission { document: DocumentId, draft: Size }

// Saves the withdrawals that are waiting, for as long as the author's node is up. Returns the
// revisions that it has begun to chase.
fn Simulation.take_up_withdrawals(edit self) -> Set<Revision> {
  claim is_caught_up(self)
  claim every revision in result { is_tended(self, :author, revision) }

  var chased = Set<Revision>()
  while not @withdrawals.is_empty() and not @is_down(:author) {
    invariant signs_nothing_unwanted(old self, self)
    invariant every revision in chased { is_tended(self, :author, revision) }

    if @take_up_next_withdrawal() is some(revision) { chased.add(revision) }
  }

  chased
}

// Returns the revision that it has begun to chase, if any.
fn Simulation.take_up_next_withdrawal(edit self) -> Revision? {
  proved require not @is_down(:author)
  claim if result is some(revision) { is_tended(self, :author, revision) }
  claim before Simulation.may_crash(_, crashing) { crashing is :author }
  claim before Hall.withdraw(_) { has_survived_one_chance() }
  claim if @scenario.crashes > 0 { had_just_its_chances() }

  if @may_crash(:author) { return none }
  document = @withdrawals.pop_front() else panic("there's a withdrawal")
  latest = @hall.withdraw(document, @now)
  @happenings.push(:withdrew(document))
  if latest is some(revision) and @hall.node(:author).ledger[revision].is_waiting() {
    @follow_up(:author, revision)
    return revision
  }

  @end_quiet_errand(:unchased_withdrawal)
  none
}

fn Simulation.take_up_submissions(edit self) {
  proved require is_caught_up(self)
  claim is_caught_up(self)

  while not @submissions.is_empty() and not @is_down(:author) { @take_up_next_submission() }
}

fn Simulation.take_up_next_submission(edit self) {
  proved require not @is_down(:author)
  proved require is_caught_up(self)
  claim is_caught_up(self)
  claim before Simulation.may_crash(_, crashing) { crashing is :author }
  claim before Hall.submit(_) { has_survived_one_chance() }
  claim had_just_its_chances()

  Submission { document, draft } = @submissions.first() else panic("there's a submission")
  terms = @scenario.documents[document].drafts[draft].terms
  route = @scenario.town.route_for(terms, @now, @scenario.documents[document].expires_at)

  // There's nothing to save if the author has withdrawn the document meanwhile, or it has expired.
  if @hall.author.next_revision(@hall.node(:author), document, terms, route, @now) is none {
    _ = @submissions.pop_front()
    @end_quiet_errand(:unsigned_submission)
    return
  }

  if @may_crash(:author) { return }
  _ = @submissions.pop_front()
  revision = @hall.submit(document, terms, route, @now) else panic("there's a revision to sign")
  @follow_up(:author, revision)
}

// The author has heard how a revision ended, and starts on the next if there's to be one.
fn Simulation.plan_next_draft(edit self, ended: Revision) {
  number = @hall.author.next_number(@hall.node(:author), ended.document) else return
  draft = @scenario.documents[ended.document].drafts.get(number - 1) else return
  submission = Submission { document: ended.document, draft: number - 1 }
  @schedule(@now + draft.wait, :submission(submission))
}

// The author has withdrawn the document, whether or not the node has saved that yet.
spec fn is_unwanted(simulation: Simulation, document: DocumentId) -> Bool {
  simulation.withdrawals.has(document) or simulation.hall.author.withdrawn.has(document)
}

// No withdrawal is forgotten, and no revision is signed after one. Every method claims this.
spec fn signs_nothing_unwanted(was: Simulation, now: Simulation) -> Bool {
  (every document: DocumentId {
    if is_unwanted(was, document) { is_unwanted(now, document) }
  })
    and every revision: Revision {
      if is_unwanted(was, revision.document) and now.hall.node(:author).has_stamped(revision) {
        was.hall.node(:author).has_stamped(revision)
      }
    }
}

// What no node may send: the author's folder for a document that the author has withdrawn.
spec fn is_unwanted_folder(simulation: Simulation, office: Office, revision: Revision) -> Bool {
  office is :author
    and simulation.hall.node(office).message_about(revision)?.word is some(:folder)
    and is_unwanted(simulation, revision.document)
}

// A withdrawal only waits while the author's node is down.
spec fn is_caught_up(simulation: Simulation) -> Bool {
  simulation.withdrawals.is_empty() or simulation.is_down(:author)
}
