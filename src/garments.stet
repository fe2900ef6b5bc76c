// What a piece looks like, how pieces make an outfit, and how alike two outfits are.

pub type Slot = head | face | back | body | hand

// The price is in crowns.
pub table Kind | slot: Slot | price: Int {
  tophat       | :head      | 6
  tiara        | :head      | 8
  tricorn      | :head      | 6
  hood         | :head      | 4
  ears         | :head      | 3
  horns        | :head      | 4
  domino       | :face      | 3
  eyepatch     | :face      | 3
  fangs        | :face      | 3
  whiskers     | :face      | 3
  veil         | :face      | 4
  skull        | :face      | 5
  cape         | :back      | 8
  wings        | :back      | 9
  tail         | :back      | 5
  tailcoat     | :body      | 11
  gown         | :body      | 12
  robe         | :body      | 8
  leotard      | :body      | 7
  wand         | :hand      | 4
  goblet       | :hand      | 4
  cutlass      | :hand      | 6
  trident      | :hand      | 6
  lantern      | :hand      | 5
}

pub type Color = black | white | crimson | gold | green | blue | violet

pub table Trim | adjective: Str {
  plain        | "plain"
  feathers     | "feathered"
  sequins      | "sequined"
  lace         | "lacy"
  tatters      | "tattered"
}

pub const fancy_trims: List<Trim> = [:feathers, :sequins, :lace, :tatters]

pub data Garment { kind: Kind, color: Color, trim: Trim = :plain }

pub Garment is Shown {
  fn text(self) -> Text {
    if @trim == :plain { return "{@color.name} {@kind.name}" }
    "{@trim.adjective} {@color.name} {@kind.name}"
  }
}

// An outfit holds its own copy of each garment, so altering a piece later changes nobody's memory.
pub type Outfit {
  head: Garment? = none,
  face: Garment? = none,
  back: Garment? = none,
  body: Garment? = none,
  hand: Garment? = none,
}
  // Each garment is in its own slot, so looking there is enough to tell whether it's worn.
  claim @head is none or @head?.kind.slot == :head
  claim @face is none or @face?.kind.slot == :face
  claim @back is none or @back?.kind.slot == :back
  claim @body is none or @body?.kind.slot == :body
  claim @hand is none or @hand?.kind.slot == :hand

pub fn Outfit.of(garments: [Garment]) -> Outfit {
  var outfit = Outfit {}
  for garment in garments { outfit.put_on(garment) }
  outfit
}

pub fn Outfit.at(self, slot: Slot) -> Garment? {
  match slot {
    :head => @head
    :face => @face
    :back => @back
    :body => @body
    :hand => @hand
  }
}

// Replaces whatever was worn in the garment's slot.
pub fn Outfit.put_on(edit self, garment: Garment) {
  claim every slot: Slot {
    @at(slot) == if slot == garment.kind.slot { some(garment) } else { (old self).at(slot) }
  }

  match garment.kind.slot {
    :head => @head = garment
    :face => @face = garment
    :back => @back = garment
    :body => @body = garment
    :hand => @hand = garment
  }
}

pub fn Outfit.garments(self) -> List<Garment> { Slot.all.filter_map(slot => @at(slot)) }

pub fn Outfit.is_empty(self) -> Bool {
  claim result == every slot: Slot { @at(slot) is none }

  Slot.all.all(slot => @at(slot) is none)
}

pub fn Outfit.has(self, kind: Kind) -> Bool {
  claim result == any slot: Slot { @at(slot)?.kind == kind }

  @at(kind.slot)?.kind == kind
}

// The color of three or more pieces. With five slots, there's at most one such color.
pub fn Outfit.main_color(self) -> Color? {
  Color.all.first_where(color => Slot.all.count(slot => @at(slot)?.color == color) >= 3)
}

// Whether two or more pieces have this trim.
pub fn Outfit.shows(self, trim: Trim) -> Bool {
  Slot.all.count(slot => @at(slot)?.trim == trim) >= 2
}

pub Outfit is Shown {
  fn text(self) -> Text {
    if @is_empty() { return "nothing yet" }
    @garments().map(garment => "{garment}").join(", ")
  }
}

pub type Percent = Int where 0 <= it <= 100

pub const twin_threshold = 70

// How alike the garments in one slot are, as a percentage.
fn likeness(a: Garment?, b: Garment?) -> Percent {
  first = a else return 0
  second = b else return 0
  cut = if first.kind == second.kind { 50 } else { 0 }
  color = if first.color == second.color { 40 } else { 0 }
  trim = if first.trim == second.trim { 10 } else { 0 }
  cut + color + trim
}

// The average likeness over the slots that either outfit fills.
pub fn resemblance(a: Outfit, b: Outfit) -> Percent {
  filled = Slot.all.count(slot => a.at(slot) is not none or b.at(slot) is not none)
  if filled == 0 { return 100 }
  Slot.all.sum(slot => likeness(a.at(slot), b.at(slot))) / filled
}

pub fn are_twins(a: Outfit, b: Outfit) -> Bool { resemblance(a, b) >= twin_threshold }

pub proof fn resemblance_is_mutual(a: Outfit, b: Outfit) {
  claim resemblance(a, b) == resemblance(b, a)
  claim are_twins(a, b) == are_twins(b, a)
}

pub proof fn an_exact_copy_is_a_twin(outfit: Outfit) {
  claim resemblance(outfit, outfit) == 100 and are_twins(outfit, outfit)
}

pub proof fn twins_share_a_kind_of_piece(a: Outfit, b: Outfit) {
  require not a.is_empty()
  claim if are_twins(a, b) {
    Slot.all.any(slot => a.at(slot) is not none and a.at(slot)?.kind == b.at(slot)?.kind)
  }
}
