// Invents the fashions of a village: the order of its styles, and how long and strong each one was.
import random { Rng }
import ./history { History, Wish, jars_in_use, last_decade }
import ./style { Style, style_count }

// A bell curve, whose middle and spread are in decades.
data Vogue { middle: F64 = 0.0, spread: F64 = 1.0, strength: F64 = 0.0 }

pub fn invent_history(edit rng: Rng) -> History {
  var succession = Style.all.list()
  rng.shuffle(edit succession)

  var vogues = [Vogue {}; style_count]
  for turn, style in succession { vogues[Int(style)] = invent_vogue(turn, edit rng) }

  History.following(List.filled_by(last_decade + 1, decade => wish_in(decade, vogues)))
}

// The styles take their turns at about even intervals, from the founding to the end.
fn invent_vogue(turn: Int, edit rng: Rng) -> Vogue {
  interval = F64(last_decade) / F64(style_count - 1)
  Vogue {
    middle: interval * (F64(turn) + 0.4 * (rng.float() - 0.5)),
    spread: interval * (0.6 + 0.25 * rng.float()),
    strength: 0.8 + 0.5 * rng.float(),
  }
}

fn Vogue.appeal(self, decade: Int) -> F64 {
  distance = (F64(decade) - @middle) / @spread
  @strength * (-distance * distance / 2.0).exp()
}

fn wish_in(decade: Int, vogues: [Vogue; style_count]) -> Wish {
  var total = 0.0
  for vogue in vogues { total += vogue.appeal(decade) }

  var wish: Wish = [0.0; style_count]
  for style, vogue in vogues {
    wish[style] = F64(jars_in_use) * vogue.appeal(decade) / total
  }

  wish
}
