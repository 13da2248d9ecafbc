// A network that loses, repeats, delays and reorders messages.
import random
import ./minutes { Minutes }
import ./node { Message, Minute }
import ./route { Office }

pub type Percent = Int where 0 <= it <= 100

// The chance of a fault that would keep the desks waiting forever if it were certain.
pub type Risk = Int where 0 <= it <= 99

pub data Period { from: Minutes, to: Minutes } where from < to
pub data Delay { least: Minutes, most: Minutes } where least <= most

// For this period, nothing that's sent between two offices gets through, in either direction.
pub data Cut { one: Office, other: Office, period: Period }

pub data Network {
  loss: Risk = 0,
  repeats: Percent = 0,
  delay: Delay = Delay { least: 1, most: 1 },
  cuts: List<Cut> = [],
}

// How long each copy of a message takes to arrive. There are none if it's lost.
pub fn Network.carry(self, message: Message, now: Minute, edit rng: random.Rng) -> List<Minute> {
  if @cuts.any(cut => cut.blocks(message, now)) or happens(@loss, edit rng) { return [] }
  copies = if happens(@repeats, edit rng) { 2 } else { 1 }
  List.filled_by(copies, _ => @delay.least + rng.below(@delay.most - @delay.least + 1))
}

pub fn happens(chance: Percent, edit rng: random.Rng) -> Bool { rng.below(100) < chance }

fn Cut.blocks(self, message: Message, now: Minute) -> Bool {
  ends = (message.from, message.to)
  @period.from <= now < @period.to and (ends == (@one, @other) or ends == (@other, @one))
}
