// Decides which messages the simulated network loses.
import random
import ./protocol { Message, Step }
import ./script { Loss }
import ./telescope { Interval }

pub type Network { losses: List<Loss>, rng: random.Rng }

pub fn Network.new(losses: [Loss], seed: Int) -> Network {
  Network { losses: copy losses, rng: random.new(seed) }
}

// The first rule that loses a message is charged for it.
pub fn Network.loses(edit self, message: Message, interval: Interval, step: Step) -> Bool {
  for edit loss in @losses {
    if loss.at_most == 0 or not applies(loss, message, interval, step) { continue }
    if loss.chance < 100 and @rng.below(100) >= loss.chance { continue }
    if loss.at_most is some(left) { loss.at_most = left - 1 }
    return true
  }

  false
}

fn applies(loss: Loss, message: Message, interval: Interval, step: Step) -> Bool {
  if loss.intervals is some((first, last)) and not first <= interval <= last { return false }
  (loss.step is none or loss.step == step)
    and (loss.from is none or loss.from == message.from)
    and (loss.to is none or loss.to == message.to)
}
