// The extra rules of the author's node, which starts each revision and each withdrawal.
import ./minutes { Time }
import ./node { DocumentId, Node, Revision }
import ./route { Route, Terms }

// This is saved in the same write as the author's ledger.
pub type Author {
  pub readonly latest: Map<DocumentId, Revision> = Map(),
  pub readonly withdrawn: Set<DocumentId> = Set(),
}

pub fn Author.new() -> Author { Author {} }

// The number of a document's next revision, or none if it can't have one now. The author has to
// hear that the last one was sent back, so two revisions are never on their way at once.
pub fn Author.next_number(self, node: Node, document: DocumentId) -> Int? {
  if @withdrawn.has(document) { return none }
  latest = @latest.get(document) else return 1
  outcome = try node.outcome(latest)
  if outcome.verdict is :sent_back { latest.number + 1 } else { none }
}

// The revision that the author would sign, or none if the document can't have one now.
pub fn Author.next_revision(
  self,
  node: Node,
  document: DocumentId,
  terms: Terms,
  take route: Route,
  now: Time,
) -> Revision? {
  if route.has_expired(now) { return none }
  Revision { document, number: try @next_number(node, document), terms, route: Frozen.of(route) }
}

// Signs a document's first or next revision. Returns none if it can't have one now.
pub fn Author.submit(
  edit self,
  edit node: Node,
  document: DocumentId,
  terms: Terms,
  take route: Route,
  now: Time,
) -> Revision? {
  revision = try @next_revision(node, document, terms, route, now)
  @latest[document] = revision
  node.handle(revision, :signed, now)
  revision
}

// Rules out any more revisions, and chases the latest if it's still out. Returns that revision.
pub fn Author.withdraw(edit self, edit node: Node, document: DocumentId, now: Time) -> Revision? {
  @withdrawn.add(document)
  revision = try @latest.get(document)
  node.handle(revision, :heard(:withdrawal), now)
  revision
}
