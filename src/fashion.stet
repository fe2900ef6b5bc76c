// What the column has declared to be in this week.
import ./disguises { Disguise, recognize }
import ./garments { Color, Trim, fancy_trims }
import ./memory { Evening }

pub data Fashion { disguise: Disguise? = none, color: Color? = none, trim: Trim? = none }

pub Fashion is Shown {
  fn text(self) -> Text {
    var parts = List<Text>()
    if @disguise is some(disguise) { parts.push("the {disguise.name}") }
    if @color is some(color) { parts.push(color.name) }
    if @trim is some(trim) { parts.push(trim.name) }
    if parts.is_empty() { "nothing at all" } else { parts.join(", ") }
  }
}

// The most frequent vote, and of those the latest. The column is bored by what's in already.
fn winner<T: Equal + Copy>(votes: [T], current: T?) -> T? {
  var best: T? = none, most = 0
  for vote in votes {
    count = votes.count(other => other == vote)
    if current != some(vote) and count >= most {
      best = vote
      most = count
    }
  }

  best
}

// Each praised look of the week votes for what it shows, and an evening's best votes twice.
pub fn Fashion.after(self, week: [Evening]) -> Fashion {
  looks = week.flat_map(evening => copy evening.praised + copy evening.praised.first_items(1))
  disguises = looks.filter_map(look => recognize(look.outfit).disguise())
  colors = looks.filter_map(look => look.outfit.main_color())
  trims = looks.flat_map(look => fancy_trims.filter(trim => look.outfit.shows(trim)))
  Fashion {
    disguise: winner(disguises, @disguise),
    color: winner(colors, @color),
    trim: winner(trims, @trim),
  }
}
