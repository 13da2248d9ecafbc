// A model of the rules: what would happen to a paper folder that a clerk carried from desk to desk.
// It works everything out for itself, so that a slip in the real code isn't shared.
import ./minutes { Time }
import ./node { Outcome }
import ./route { Route, Terms }
import ./scenario { Draft }
import ./town { Town }

// The route that a clerk would look up for a revision that's signed at this time.
pub fn route_on_paper(town: Town, terms: Terms, signed_at: Time) -> Route {
  var desks = List<u8>(), since = 0
  for policy in town.kinds.value_at(terms.kind).policies {
    if policy.since > signed_at { continue }
    since = policy.since
    desks.clear()
    for via in policy.vias {
      if via.from <= terms.amount { desks.push(via.desk) }
    }
  }

  Route { desks, since }
}

// What would become of a paper folder that nobody withdrew, and that didn't expire.
pub fn on_paper(draft: Draft, route: Route) -> Outcome {
  last = route.offices()[route.desks.size]
  approval = Outcome { verdict: :approved, by: last }
  objection = draft.objection else return approval
  if not route.offices().has(objection.desk) { return approval }
  Outcome {
    verdict: if objection.decision is :reject { :rejected } else { :sent_back },
    by: objection.desk,
  }
}
