// The small labels that say what a thing costs, what it's good for, and how long it's needed.
import icons { Icon }
import ../rules/things { Quality, Thing }
import ../words/sentences { time_of_passing }

pub table icon_of(quality: Quality) -> icons.Drawing {
  :round    => icons.circle
  :loud     => icons.bell
  :warm     => icons.flame
  :bright   => icons.sun
  :hollow   => icons.amphora
  :tasty    => icons.apple
  :long     => icons.ruler
  :heavy    => icons.weight
  :amusing  => icons.smile
  :swift    => icons.wind
  :keepsake => icons.heart
}

pub view Price(coins: Int) {
  <span class="price">
    "{coins}"
    <span class="sr-only">
      if coins == 1 { " coin" } else { " coins" }
    </span>
  </span>
}

// The first is what the thing is best at.
pub view Qualities(thing: Thing) {
  <span class="qualities">
    <b>{thing.best.name}</b> ", {thing.second.name}, {thing.third.name}"
  </span>
}

pub view Need(quality: Quality, is_met: Bool) {
  <span class="need" class.met={is_met}>
    <Icon name={icon_of(quality)}/> if quality == :keepsake { "her hoop" } else { {quality.name} }
  </span>
}

pub view Passing(turn: Size?) {
  if turn is some(known) {
    " " <small class="passing">{time_of_passing(known)}</small>
  }
}
