// What the column has declared to be in this week.
import ./disguises { Disguise, recognize }
import ./garments { Color, Trim, fancy_trims }
import ./memory { Evening, Look }

pub data Fashion { disguise: Disguise? = none, color: Color? = none, trim: Trim? = none }

pub Fashion is Shown {
  fn text(self) -> Text {
    var parts = List<Text>()
    if @disguise is some(disguise) { parts.push("the {disguise.name}") }
    if @color is some(color) { parts.push(color.name) }
    if @trim is some(trim) { parts.push(trim.name) }
    if parts.is_empty() { "nothing at all" } else { parts.join(", ") }
  }
}

fn tally<T: Equal>(votes: [T], choice: T) -> Int { votes.count(vote => vote == choice) }

// The most frequent vote, and of those the latest. The column is bored by what's in already.
fn winner<T: Equal + Copy>(votes: [T], current: T?) -> T? {
  claim if result is some(chosen) { votes.has(chosen) and result != current }
  claim every vote in votes {
    current == some(vote) or (result is some(chosen) and tally(votes, vote) <= tally(votes, chosen))
  }

  var best: T? = none, most = 0
  for vote in votes {
    invariant if best is some(chosen) { most == tally(votes, chosen) } else { most == 0 }

    count = tally(votes, vote)
    if current != some(vote) and count >= most {
      best = vote
      most = count
    }
  }

  best
}

spec fn any_praised(week: [Evening], fits: fn(Look) -> Bool) -> Bool {
  any evening in week {
    any look in evening.praised { fits(look) }
  }
}

// Each praised look of the week votes for what it shows, and an evening's best votes twice.
pub fn Fashion.after(self, week: [Evening]) -> Fashion {
  // Nothing comes into fashion unless the column praised it that week.
  claim if result.disguise is some(disguise) {
    any_praised(week, look => recognize(look.outfit) == :whole(disguise))
  }

  claim if result.color is some(color) {
    any_praised(week, look => look.outfit.main_color() == color)
  }

  claim if result.trim is some(trim) { any_praised(week, look => look.outfit.shows(trim)) }

  // Nothing lasts two weeks.
  claim result.disguise is none or result.disguise != @disguise
  claim result.color is none or result.color != @color
  claim result.trim is none or result.trim != @trim

  // The order settles ties, since `winner` prefers the latest vote. The evenings are in order, and
  // each one's best look has its second vote last. One look's trims are in the catalog's order.
  looks = week.flat_map(evening => copy evening.praised + copy evening.praised.first_items(1))
  disguises = looks.filter_map(look => recognize(look.outfit).disguise())
  colors = looks.filter_map(look => look.outfit.main_color())
  trims = looks.flat_map(look => fancy_trims.filter(trim => look.outfit.shows(trim)))
  prove every look in looks {
    any evening in week { evening.praised.has(look) }
  }

  prove every trim in trims {
    any look in looks { look.outfit.shows(trim) }
  }

  Fashion {
    disguise: winner(disguises, @disguise),
    color: winner(colors, @color),
    trim: winner(trims, @trim),
  }
}
