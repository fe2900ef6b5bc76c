// What the workroom can do to a piece.
import ./garments { Color, Garment, Kind, Trim }

pub type Alteration = dye(Color) | trim(Trim) | recut(Kind)

pub type Objection = no_change | unrelated(from: Kind, to: Kind)

pub const dye_price = 2
pub const trim_price = 3
pub const recut_price = 3

// A piece can be recut into any other of its family.
pub const families: List<List<Kind>> = [
  [:tophat, :tricorn, :hood],
  [:ears, :horns],
  [:domino, :eyepatch, :veil],
  [:cape, :wings, :tail],
  [:tailcoat, :gown, :robe, :leotard],
  [:wand, :trident],
]

fn can_recut(from: Kind, to: Kind) -> Bool {
  from.slot == to.slot and families.any(family => family.has(from) and family.has(to))
}

pub fn Alteration.price(self) -> Size {
  match self {
    :dye(_) => dye_price
    :trim(:plain) => 0
    :trim(_) => trim_price
    :recut(_) => recut_price
  }
}

pub fn Alteration.applied_to(self, garment: Garment) -> Garment {
  claim if succeeds { result != garment and result.kind.slot == garment.kind.slot }

  var altered = garment
  match self {
    :dye(color) => altered.color = color
    :trim(trim) => altered.trim = trim
    :recut(kind) => altered.kind = kind
  }

  if altered == garment { fail Objection.no_change }
  if self is :recut(to) and not can_recut(garment.kind, to) {
    fail Objection.unrelated(garment.kind, to)
  }

  altered
}

test "an alteration changes one thing about a piece" {
  cape = Garment { kind: :cape, color: :black, trim: :lace }
  expect "{Alteration.dye(:gold).applied_to(cape)}" == "lacy gold cape"
  expect "{Alteration.trim(:plain).applied_to(cape)}" == "black cape"
  expect "{Alteration.recut(:wings).applied_to(cape)}" == "lacy black wings"
  expect Alteration.dye(:black).applied_to(cape) fails :no_change
}

test "a piece is only recut within its family" {
  fangs = Garment { kind: :fangs, color: :white }
  expect Alteration.recut(:veil).applied_to(fangs) fails :unrelated(:fangs, :veil)
  for family in families { expect family.all(kind => can_recut(family[0], kind)) }
}
