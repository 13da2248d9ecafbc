// A network that loses, repeats, delays and reorders messages.
import random
import ./minutes { Span, Time }
import ./node { Message }
import ./route { Office }

pub type Percent = Int where 0 <= it <= 100

// The chance of a fault that would keep the desks waiting forever if it were certain.
pub type Risk = Int where 0 <= it <= 99

pub data Period { from: Time, to: Time } where from < to
pub data Delay { least: Span, most: Span } where least <= most

// For this period, nothing that's sent between two offices gets through, in either direction.
pub data Cut { one: Office, other: Office, period: Period }

pub data Network {
  loss: Risk = 0,
  repeats: Percent = 0,
  delay: Delay = Delay { least: 1, most: 1 },
  cuts: List<Cut> = [],
}

// A network that's ready to carry messages, with its cuts indexed by line and time.
pub type Carrier { network: Network, cut_times: Map<Line, CutTimes> }

// The offices at its ends, with the lower index first.
type Line = (Office, Office)

// When one line's cuts start and end. Each list is sorted by itself.
type CutTimes { starts: List<Time> = [], ends: List<Time> = [] }

pub fn Carrier.new(network: Network) -> Carrier {
  var cut_times = Map<Line, CutTimes>()
  for cut in network.cuts {
    edit times = cut_times.get_or_insert(line_between(cut.one, cut.other), CutTimes {})
    times.starts.push(cut.period.from)
    times.ends.push(cut.period.to)
  }

  for _, edit times in cut_times {
    times.starts.sort()
    times.ends.sort()
  }

  Carrier { network, cut_times }
}

// How long each copy of a message takes to arrive. There are none if it's lost.
pub fn Carrier.carry(self, message: Message, now: Time, edit rng: random.Rng) -> List<Span> {
  Network { loss, repeats, delay, .. } = @network
  if @is_cut(line_between(message.from, message.to), now) or happens(loss, edit rng) { return [] }
  copies = if happens(repeats, edit rng) { 2 } else { 1 }
  List.filled_by(copies, _ => delay.least + rng.below(delay.most - delay.least + 1))
}

pub fn happens(chance: Percent, edit rng: random.Rng) -> Bool { rng.below(100) < chance }

// Cuts may overlap, so a line is cut while more have started than have ended.
fn Carrier.is_cut(self, line: Line, now: Time) -> Bool {
  times = @cut_times.get(line) else return false
  times.starts.partition_point(time => time <= now)
    > times.ends.partition_point(time => time <= now)
}

fn line_between(one: Office, other: Office) -> Line {
  if one.index() < other.index() { (one, other) } else { (other, one) }
}
