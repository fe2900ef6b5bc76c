// What the town takes an outfit for. Nothing here knows what the wearer meant it to be.
import ./garments { Color, Kind, Outfit, Slot }

pub table Disguise | color: Color | kinds: List<Kind> {
  bat              | :black       | [:ears, :fangs, :cape, :wings, :leotard]
  vampire          | :black       | [:fangs, :cape, :tailcoat, :gown, :goblet]
  magician         | :violet      | [:tophat, :domino, :cape, :tailcoat, :wand]
  cat              | :gold        | [:ears, :whiskers, :tail, :leotard]
  devil            | :crimson     | [:horns, :wings, :tail, :tailcoat, :trident]
  fairy            | :green       | [:tiara, :wings, :gown, :leotard, :wand]
  monarch          | :gold        | [:tiara, :cape, :gown, :robe, :goblet]
  pirate           | :blue        | [:tricorn, :eyepatch, :tailcoat, :cutlass, :goblet]
  highwayman       | :crimson     | [:tricorn, :domino, :cape, :cutlass, :lantern]
  ghost            | :white       | [:hood, :veil, :skull, :gown, :robe, :lantern]
  witch            | :green       | [:hood, :cape, :robe, :wand]
  mermaid          | :blue        | [:tiara, :veil, :tail, :leotard, :trident]
}

pub type Impression =
  | whole(Disguise)
  | torn(Disguise, Disguise)  // Each would be whole without the other.
  | half(Disguise)
  | nothing

pub fn Impression.disguise(self) -> Disguise? {
  if self is :whole(disguise) { disguise } else { none }
}

pub Impression is Shown {
  fn text(self) -> Text {
    match self {
      :whole(disguise) => "a {disguise.name}"
      :torn(first, second) => "either a {first.name} or a {second.name}"
      :half(disguise) => "half a {disguise.name}"
      :nothing => "nothing in particular"
    }
  }
}

// How many of the pieces worn are of a kind that belongs to the disguise.
pub spec fn telling_pieces(outfit: Outfit, disguise: Disguise) -> Int {
  Slot.all.count(slot => outfit.at(slot) is some(worn) and disguise.kinds.has(worn.kind))
}

pub spec fn pieces_in(outfit: Outfit, color: Color) -> Int {
  Slot.all.count(slot => outfit.at(slot) is some(worn) and worn.color == color)
}

// Each of the disguise's kinds that is worn is a sign of it, and so is wearing mostly its color.
pub fn signs(outfit: Outfit, disguise: Disguise) -> Int {
  claim result == telling_pieces(outfit, disguise) + Int(pieces_in(outfit, disguise.color) >= 3)

  color_sign = if outfit.main_color() == disguise.color { 1 } else { 0 }
  disguise.kinds.count(kind => outfit.has(kind)) + color_sign
}

// Whether the outfit has at least three signs of the disguise, and fewer of any other.
pub spec fn is_unmistakable(outfit: Outfit, disguise: Disguise) -> Bool {
  signs(outfit, disguise) >= 3 and every other: Disguise {
    other == disguise or signs(outfit, other) < signs(outfit, disguise)
  }
}

pub fn recognize(outfit: Outfit) -> Impression {
  claim every disguise: Disguise {
    (result == :whole(disguise)) == is_unmistakable(outfit, disguise)
  }

  claim (result == :nothing) == every disguise: Disguise { signs(outfit, disguise) < 2 }

  // Two signs are half of the first disguise that has them, if none has more.
  claim if result is :half(disguise) {
    signs(outfit, disguise) == 2 and every other: Disguise {
      signs(outfit, other) <= if Int(other) < Int(disguise) { 1 } else { 2 }
    }
  }

  claim if result is :torn(first, second) {
    first != second
      and signs(outfit, first) == signs(outfit, second) >= 3
      and every other: Disguise { signs(outfit, other) <= signs(outfit, first) }
  }

  best = Disguise.all.max_by(disguise => signs(outfit, disguise)) else panic("there are disguises")
  most = signs(outfit, best)
  if most < 2 { return :nothing }
  if most == 2 { return :half(best) }

  rival = Disguise.all.first_where(other => other != best and signs(outfit, other) == most)
  if rival is some(other) { :torn(best, other) } else { :whole(best) }
}

// Color alone fools nobody: a whole disguise has at least two of its own kinds of piece on show.
pub proof fn a_disguise_takes_real_pieces(outfit: Outfit, disguise: Disguise) {
  require recognize(outfit) == :whole(disguise)
  claim telling_pieces(outfit, disguise) >= 2
}

// An outfit as a passerby would put it, such as "a crimson vampire" or "half a bat".
pub fn at_a_glance(outfit: Outfit) -> Text {
  impression = recognize(outfit)
  :whole(disguise) = impression else return "{impression}"
  "a {outfit.main_color()?.name else "motley"} {disguise.name}"
}
