// Rule 6: a withdrawal binds the author's node from the moment that it's made, even if the node is
// down then.
part of simulation

// The author has withdrawn the document, whether or not the node has saved that yet.
spec fn is_unwanted(simulation: Simulation, document: DocumentId) -> Bool {
  simulation.withdrawals.has(document) or simulation.hall.author.withdrawn.has(document)
}

// No withdrawal is forgotten, and no revision is signed after one. Every method claims this.
spec fn signs_nothing_unwanted(was: Simulation, now: Simulation) -> Bool {
  (every document: DocumentId {
    if is_unwanted(was, document) { is_unwanted(now, document) }
  })
    and every revision: Revision {
      if is_unwanted(was, revision.document) and now.hall.node(:author).has_stamped(revision) {
        was.hall.node(:author).has_stamped(revision)
      }
    }
}

// What no node may send: the author's folder for a document that the author has withdrawn.
spec fn is_unwanted_folder(simulation: Simulation, office: Office, revision: Revision) -> Bool {
  office is :author
    and simulation.hall.node(office).message_about(revision)?.word is some(:folder)
    and is_unwanted(simulation, revision.document)
}

// A withdrawal only waits while the author's node is down.
spec fn is_caught_up(simulation: Simulation) -> Bool {
  simulation.withdrawals.is_empty() or simulation.is_down(:author)
}
