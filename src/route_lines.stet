// Builds a town's own routes, from the `route` and `via` lines with which a scenario may begin.
part of scenario

// A route that more `via` lines may still add to.
type OpenRoute { line_number: Int, kind: Text, since: Time, vias: List<Via> = [] }

const max_name_size = 24
const name_characters = ascii_set("abcdefghijklmnopqrstuvwxyz0123456789-")

fn Reader.start_route(edit self, kind: Str, at: Time?, line_number: Int) {
  if @scenario.town.kinds.get(kind) is some(procedure) {
    time = at else fail BadLine { message: "{kind} already has a route, so this needs `at TIME`" }
    if not procedure.can_add_at(time) {
      fail BadLine { message: "this has to start later than the route that it replaces" }
    }
  } else if at is not none {
    fail BadLine { message: "a kind's first route has no `at`" }
  }

  @place = :in_route(OpenRoute { line_number, kind, since: at else 0 })
}

fn Reader.add_via(edit self, name: Str, from: Amount) {
  :in_route(route) = edit @place else fail BadLine { message: "this has to follow a route" }
  if name == "author" {
    fail BadLine { message: "the author doesn't review documents" }
  }

  desk = @scenario.town.find_or_add_desk(name)
    else fail BadLine { message: "a scenario has at most {max_desks} desks" }
  if route.vias.any(via => via.desk == desk) {
    fail BadLine { message: "{name} is already on this route" }
  }

  route.vias.push(Via { desk, from })
}

// Gives the town the open route, if there is one. A mistake in it is one in its `route` line. The
// routes are then over, unless the line that's being read starts another.
fn Reader.end_route(edit self) {
  :in_route(route) = replace(edit @place, :past_routes) else return
  OpenRoute { line_number, kind, since, vias } = take route
  if vias.is_empty() {
    fail Mistake { line_number, message: "this route has no `via`" }
  }

  if not covers_every_amount(vias) {
    fail Mistake { line_number, message: "this route lets a small amount pass with no desk" }
  }

  // allow(slow-guard): Policy checks that no desk comes twice, which add_via has already refused.
  // That runs once for each route, on at most 50 desks.
  policy = Policy { vias, since }
  if edit @scenario.town.kinds.get(kind) is some(procedure) {
    procedure.add(policy)
  } else {
    @scenario.town.kinds[kind] = Procedure.new(policy)
  }
}

fn read_name(word: Str) -> Str {
  if word.size <= max_name_size
      and word.get(0) is some('a'..='z')
      and word.bytes.all(c => name_characters.has(c)) {
    return word
  }

  fail BadLine {
    message: "a name is a letter from a-z and up to {max_name_size - 1} more of a-z, 0-9 and -, not {word}",
  }
}
