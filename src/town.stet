// The townsfolk and the season's calendar.
import ./disguises { Disguise }
import ./garments { Color }

// The fee is what they pay for an outfit, in crowns. Those who are tardy keep it two days longer.
pub table Person | title: Str | fee: Int | favorite: Color | idol: Person | reads: Bool
    | tardy: Bool {
  ada    | "Lady Ada"         | 22 | :violet  | :jasper | true  | true
  basil  | "Colonel Basil"    | 18 | :crimson | :ada    | false | false
  cora   | "Cora the baker"   | 11 | :gold    | :ada    | true  | false
  dorian | "Dorian the poet"  | 10 | :black   | :isolde | true  | true
  edith  | "Dr. Edith"        | 16 | :green   | :hugo   | true  | false
  felix  | "Felix the clerk"  | 10 | :blue    | :dorian | true  | false
  greta  | "Captain Greta"    | 15 | :blue    | :basil  | false | true
  hugo   | "Mayor Hugo"       | 20 | :gold    | :ada    | true  | false
  isolde | "Madame Isolde"    | 19 | :crimson | :nell   | true  | true
  jasper | "Jasper the actor" | 13 | :violet  | :isolde | true  | false
  kit    | "Kit the groom"    | 9  | :green   | :greta  | false | false
  lucius | "Judge Lucius"     | 18 | :black   | :edith  | true  | false
  mabel  | "Aunt Mabel"       | 14 | :white   | :isolde | true  | false
  nell   | "Nell the florist" | 11 | :white   | :jasper | false | false
}

// Days are counted from the season's first Monday, which is day 0.
pub table Party | title: Str                  | day: Int | guests: Size | customers: Size | theme: List<Disguise> {
  supper        | "the Lamplighters' Supper"  | 1        | 6            | 2               | [:vampire, :magician, :ghost]
  regatta       | "the Harbor Hop"            | 4        | 7            | 3               | [:pirate, :mermaid, :cat]
  seance        | "the Seance at the Rectory" | 8        | 7            | 3               | [:ghost, :witch, :bat]
  opera         | "the Opera Ball"            | 11       | 9            | 3               | [:monarch, :magician, :devil]
  garden        | "the Moonlit Garden Party"  | 12       | 7            | 2               | [:fairy, :cat, :bat]
  rogues        | "the Rogues' Revel"         | 15       | 8            | 3               | [:highwayman, :pirate, :devil]
  crypt         | "the Dance in the Crypt"    | 18       | 9            | 3               | [:vampire, :bat, :ghost]
  grotto        | "the Grotto Frolic"         | 19       | 8            | 3               | [:mermaid, :fairy, :witch]
  assembly      | "the Mayor's Assembly"      | 22       | 10           | 3               | [:monarch, :highwayman, :cat]
  walpurgis     | "the Witching Hour"         | 25       | 9            | 3               | [:witch, :devil, :vampire]
  grand         | "the Grand Masquerade"      | 26       | 14           | 5               | [:monarch, :magician, :fairy]
}

pub fn Party.week(self) -> Int { @day / 7 + 1 }

pub fn Party.next(self) -> Party? { Party.all.get(Int(self) + 1) }

pub fn Party.ends_week(self) -> Bool { @next()?.week() != @week() }

pub table Weekday | title: Str {
  monday          | "Monday"
  tuesday         | "Tuesday"
  wednesday       | "Wednesday"
  thursday        | "Thursday"
  friday          | "Friday"
  saturday        | "Saturday"
  sunday          | "Sunday"
}

pub fn weekday(day: Int) -> Str { Weekday.all[day.floor_mod(7)].title }

// The party on that day of the same week, if there's one and it comes after this one.
pub fn Party.later_on(self, day: Weekday) -> Party? {
  Party.all.first_where(party => {
    party.week() == @week() and party.day > @day and party.day % 7 == Int(day)
  })
}

test "the calendar runs forward, and has room for an extra customer at each party" {
  party = each(Party.all)
  expect party.customers < party.guests <= Person.all.size
  if party.next() is some(next) { expect party.day < next.day }
}

test "each of the four weeks has one last party" {
  expect Party.all.filter(party => party.ends_week()) == [:regatta, :garden, :grotto, :grand]
  expect weekday(Party.supper.day) == "Tuesday" and weekday(Party.grand.day) == "Saturday"
}

test "nobody is their own idol" {
  person = each(Person.all)
  expect person.idol != person
}
