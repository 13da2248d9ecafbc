// Which desks a document has to visit, and in what order.

// The nodes. Every route starts at the author, and visits its desks in this order.
pub type Office = author | clerk | planning | legal | finance | mayor | council

pub type Kind = purchase | grant | contract | permit
pub type Money = Decimal(2)
pub type Amount = Money where it >= 0

// What a document asks for, which decides its route.
pub data Terms { kind: Kind, amount: Amount }

pub fn Terms.needs(self, office: Office) -> Bool {
  match office {
    :author | :clerk => true
    :planning => @kind is :permit
    :legal => @kind is :contract or (@kind is :grant and @amount >= 5_000)
    :finance => @kind is :grant | :contract or @amount >= 500
    :mayor => @amount >= 10_000
    :council => @amount >= 100_000
  }
}

// Asking for more money never lets a document skip a desk.
pub proof fn more_money_skips_no_desk(less: Terms, more: Terms, office: Office) {
  require less.kind == more.kind, less.amount <= more.amount
  claim if less.needs(office) { more.needs(office) }
}

pub fn Office.is_before(self, other: Office) -> Bool { Int(self) < Int(other) }

// The author, and then each desk in turn.
pub fn Terms.route(self) -> List<Office> { Office.all.filter(office => @needs(office)) }

// Where the folder goes from this office. That's none for the last desk.
pub fn Terms.after(self, office: Office) -> Office? {
  claim if result is some(next) { @needs(next) and office.is_before(next) }
  claim every other: Office {
    if @needs(other) and office.is_before(other) {
      result is some(next) and not other.is_before(next)
    }
  }

  Office.all.first_where(other => office.is_before(other) and @needs(other))
}

// Where the outcome goes from this office. That's none for the author.
pub fn Terms.before(self, office: Office) -> Office? {
  claim if result is some(previous) { @needs(previous) and previous.is_before(office) }
  claim every other: Office {
    if @needs(other) and other.is_before(office) {
      result is some(previous) and not previous.is_before(other)
    }
  }

  Office.all.last_where(other => other.is_before(office) and @needs(other))
}
