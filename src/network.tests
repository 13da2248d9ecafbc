import ./node { Revision }
import ./route { Terms }

fn message(from: Office, to: Office) -> Message {
  terms = Terms { kind: :grant, amount: 1 }
  Message { from, to, revision: Revision { document: 0, number: 1, terms }, word: :folder }
}

fn gets_past_a_cut(from: Office, to: Office, now: Minute) -> Bool {
  cut = Cut { one: :clerk, other: :finance, period: Period { from: 10, to: 20 } }
  var rng = random.new(1)
  Network { cuts: [cut] }.carry(message(from, to), now, edit rng) == [1]
}

test gets_past_a_cut {
  :clerk, :finance, 9  => true
  :clerk, :finance, 10 => false
  :finance, :clerk, 19 => false
  :finance, :clerk, 20 => true
  :clerk, :legal, 15   => true
}

test "messages are lost, repeated and delayed as often as the scenario says" {
  network = Network { loss: 20, repeats: 50, delay: Delay { least: 3, most: 5 } }
  var rng = random.new(1)
  trips = List.filled_by(10_000, _ => network.carry(message(:clerk, :finance), 0, edit rng))
  expect 1_800 < trips.count(copies => copies.size == 0) < 2_200
  expect 3_800 < trips.count(copies => copies.size == 2) < 4_200
  expect Set.of(trips.flat_map(copies => copies)) == Set.of([3, 4, 5])
}
