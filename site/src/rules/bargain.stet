// How a villager makes up their mind about a swap.
import ./things { Quality, Thing }

pub type Verdict =
  | accepts
  // They have no trouble just now.
  | content
  // What's offered wouldn't help with their trouble.
  | no_use
  // They're making do with a thing of their own, which helps just as much.
  | no_better(Thing)
  // It would help, but not enough to make up the difference in price.
  | too_dear
  // A keepsake is wanted by somebody who's leaving, and can spare only the house.
  | packed

// A villager owns two things. This is their answer when they're `offered` something for the one
// that's `asked` for, while the other is `kept`. They count their coins with a stranger like you,
// but not with a neighbour.
pub fn judge(
  need: Quality?,
  offered: Thing,
  asked: Thing,
  kept: Thing,
  is_neighbour: Bool = false,
) -> Verdict {
  // A swap is accepted only if it serves their present need better than what they give up.
  claim if result == :accepts { serves_better(offered, asked, need) }

  // Nobody pays for help that they already have.
  claim if result == :accepts { serves_better(offered, kept, need) }

  // No stranger can fleece them. The house goes only for the hoop, and any other swap loses two
  // coins at most.
  claim if result == :accepts and not is_neighbour {
    if asked == :house { offered == :hoop } else { asked.price <= offered.price + 2 }
  }

  // Nobody turns down better help that they can afford, unless they're waiting for a keepsake.
  claim if need is some(quality) and quality != :keepsake {
    (result == :accepts)
      == (serves_better(offered, asked, need)
        and serves_better(offered, kept, need)
        and (is_neighbour or asked.price <= offered.price + offered.fit(quality).coins))
  }

  claim if need == some(:keepsake) and kept != :hoop {
    (result == :accepts) == (offered == :hoop and asked == :house)
  }

  quality = need else return :content
  help = offered.fit(quality).coins
  if help == 0 { return :no_use }
  if asked.fit(quality).coins >= help { return :no_better(asked) }
  if kept.fit(quality).coins >= help { return :no_better(kept) }
  if quality == :keepsake and asked != :house { return :packed }
  if is_neighbour or asked.price <= offered.worth_to(quality) { :accepts } else { :too_dear }
}

// Whether a villager would give a stranger either of the two things that they own for this one.
pub fn would_take(need: Quality?, offered: Thing, owned: [Thing]) -> Bool {
  [one, other] = owned else return false
  judge(need, offered, one, other) == :accepts or judge(need, offered, other, one) == :accepts
}

// Nothing serves somebody who needs nothing.
pub spec fn serves_better(got: Thing, given: Thing, need: Quality?) -> Bool {
  need is some(quality) and Int(got.fit(quality)) > Int(given.fit(quality))
}
