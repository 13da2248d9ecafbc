import ./names { chairs, clerk, finance, legal }

fn message(from: Office, to: Office) -> Message {
  Message { from, to, revision: chairs(), word: :folder }
}

fn gets_past_a_cut(from: Office, to: Office, now: Time) -> Bool {
  cut = Cut { one: clerk, other: finance, period: Period { from: 10, to: 20 } }
  var rng = random.new(1)
  Carrier.new(Network { cuts: [cut] }).carry(message(from, to), now, edit rng) == [1]
}

test gets_past_a_cut {
  clerk, finance, 9  => true
  clerk, finance, 10 => false
  finance, clerk, 19 => false
  finance, clerk, 20 => true
  clerk, legal, 15   => true
}

test "cuts in any order may overlap or touch, and stop just what's sent during one" (seed: Int) {
  var rng = random.new(seed)
  offices = names.offices[..3]
  cuts = List.filled_by(rng.below(12), _ => {
    (one, from) = (rng.below(3), rng.below(20))
    period = Period { from, to: from + 1 + rng.below(10) }
    Cut { one: offices[one], other: offices[(one + 1 + rng.below(2)) % 3], period }
  })

  carrier = Carrier.new(Network { cuts })
  for from in offices {
    for to in offices {
      for now in 0..=30 {
        is_cut = cuts.any(
          cut => cut.period.from <= now < cut.period.to
            and Set.of([cut.one, cut.other]) == Set.of([from, to])
        )
        expect carrier.carry(message(from, to), now, edit rng).is_empty() == is_cut
      }
    }
  }
}

test "messages are lost, repeated and delayed as often as the scenario says" {
  carrier = Carrier.new(Network { loss: 20, repeats: 50, delay: Delay { least: 3, most: 5 } })
  var rng = random.new(1)
  trips = List.filled_by(10_000, _ => carrier.carry(message(clerk, finance), 0, edit rng))
  expect 1_800 < trips.count(copies => copies.size == 0) < 2_200
  expect 3_800 < trips.count(copies => copies.size == 2) < 4_200
  expect Set.of(trips.flat_map(copies => copies)) == Set.of([3, 4, 5])
}
