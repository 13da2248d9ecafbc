// Which desks a document has to visit, and in what order.

// The nodes.
pub type Office = author | clerk | planning | legal | finance | mayor | council

pub type Kind = purchase | grant | contract | permit
pub type Money = Decimal(2)
pub type Amount = Money where it >= 0

// What a document asks for, which decides its route.
pub data Terms { kind: Kind, amount: Amount }

pub fn Terms.needs(self, office: Office) -> Bool {
  match office {
    :author | :clerk => true
    :planning => @kind is :permit
    :legal => @kind is :contract or (@kind is :grant and @amount >= 5_000)
    :finance => @kind is :grant | :contract or @amount >= 500
    :mayor => @amount >= 10_000
    :council => @amount >= 100_000
  }
}

// Asking for more money never lets a document skip a desk.
pub proof fn more_money_skips_no_desk(less: Terms, more: Terms, office: Office) {
  require less.kind == more.kind, less.amount <= more.amount
  claim if less.needs(office) { more.needs(office) }
}

pub fn Terms.route(self) -> Route {
  Route { offices: Office.all.filter(office => @needs(office)) }
}

// The offices that one revision visits: the author, and then each of its desks in turn.
pub data Route { offices: List<Office> }
  where offices.size >= 2 and offices[0] is :author and has_no_repeat(offices)

fn has_no_repeat(offices: [Office]) -> Bool {
  every later in 0..offices.size {
    every earlier in 0..later { offices[earlier] != offices[later] }
  }
}

pub fn Route.needs(self, office: Office) -> Bool { @offices.has(office) }

// Both offices are on this route, in this order.
pub spec fn Route.is_before(self, one: Office, other: Office) -> Bool {
  @offices.find(one) is some(first) and @offices.find(other) is some(second) and first < second
}

// Where the folder goes from this office. That's none for the last desk.
pub fn Route.after(self, office: Office) -> Office? {
  claim if result is some(next) { @needs(next) and @is_before(office, next) }
  claim every other: Office {
    if @is_before(office, other) { result is some(next) and not @is_before(other, next) }
  }

  @offices.get(try @offices.find(office) + 1)
}

// Where the outcome goes from this office. That's none for the author.
pub fn Route.before(self, office: Office) -> Office? {
  claim if result is some(previous) { @needs(previous) and @is_before(previous, office) }
  claim every other: Office {
    if @is_before(other, office) { result is some(previous) and not @is_before(previous, other) }
  }

  @offices.get(try @offices.find(office) - 1)
}
