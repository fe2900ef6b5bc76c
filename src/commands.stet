// Reads a line that the player typed.
import ./alterations { Alteration }
import ./garments { Color, Garment, Kind, Trim }
import ./town { Person, Weekday }

pub type View =
  | tonight
  | week
  | calendar
  | rack
  | catalog
  | disguises
  | suggest
  | column
  | rules
  | help

// A customer at a party, as the player names them. With no day, the party is tonight's.
pub data Customer { person: Person, day: Weekday? = none }

// Pieces are given by their numbers on the rack, which begin at 1.
pub type Command =
  | show(View)
  | who(Person)
  | mirror(Customer)
  | give(Customer, numbers: List<Int>)       // `dress` or `reserve`
  | take_back(Customer, numbers: List<Int>)  // `undress` or `release`
  | buy(Garment, customer: Customer?)
  | alter(number: Int, Alteration)
  | rush(numbers: List<Int>)
  | gossip
  | suggest(customer: Person, model: Person)
  | party(is_forced: Bool)
  | quit

pub data Misread { advice: Text }

pub table Usage | pattern: Str                      | purpose: Str {
  tonight       | "tonight"                         | "the next party's customers and other guests"
  week          | "week"                            | "this week's other bookings"
  calendar      | "calendar"                        | "the season's parties"
  rack          | "rack"                            | "your pieces, with their numbers"
  catalog       | "catalog"                         | "what you can buy and alter"
  disguises     | "disguises"                       | "how the town recognizes each disguise"
  who           | "who NAME"                        | "someone's tastes, and what they remember"
  dress         | "dress NAME NUMBER..."            | "fit pieces to one of tonight's customers"
  undress       | "undress NAME [NUMBER...]"        | "put some or all of them back"
  reserve       | "reserve NAME DAY NUMBER..."      | "promise pieces for a later party this week"
  release       | "release NAME DAY [NUMBER...]"    | "cancel some or all of those promises"
  mirror        | "mirror NAME [DAY]"               | "how a customer's outfit will go down"
  buy           | "buy COLOR KIND [for NAME [DAY]]" | "buy a piece, and perhaps fit or reserve it"
  dye           | "dye NUMBER COLOR"                | "change a piece's color"
  trim          | "trim NUMBER TRIM"                | "change its trim"
  recut         | "recut NUMBER KIND"               | "turn it into a related piece"
  rush          | "rush NUMBER..."                  | "have pieces in the laundry cleaned at once"
  gossip        | "gossip"                          | "pay to see tonight's outfits from Grimsby's"
  suggest       | "suggest [NAME MODEL]"            | "list last week's praised looks, or urge one"
  party         | "party [anyway]"                  | "send everyone off, and read the paper"
  column        | "column"                          | "the latest society column"
  rules         | "rules"                           | "how outfits are judged and paid for"
  help          | "help"                            | "this list"
  quit          | "quit"                            | "close the shop"
}

// Returns none for a blank line.
pub fn parse(line: Str) -> Command? {
  lowered = line.lower_ascii().replace(",", " ")
  words = lowered.words().list()
  verb = try words.first()
  usage = Usage.from_name(verb) else fail Misread { advice: "That isn't a command. Try `help`." }
  rest = words[1..]
  if rest.is_empty() and View.from_name(verb) is some(view) { return :show(view) }

  match (usage, rest) {
    (:who, [name]) => :who(person(name))
    (:mirror, [name]) => :mirror(tonight(name))
    (:mirror, [name, day]) => :mirror(later(name, day))
    (:dress, [name, _, ..]) => :give(tonight(name), numbers(rest[1..]))
    (:reserve, [name, day, _, ..]) => :give(later(name, day), numbers(rest[2..]))
    (:undress, [name, ..]) => :take_back(tonight(name), numbers(rest[1..]))
    (:release, [name, day, ..]) => :take_back(later(name, day), numbers(rest[2..]))
    (:buy, [hue, cut]) => :buy(garment(hue, cut), none)
    (:buy, [hue, cut, "for", name]) => :buy(garment(hue, cut), tonight(name))
    (:buy, [hue, cut, "for", name, day]) => :buy(garment(hue, cut), later(name, day))
    (:dye, [piece, hue]) => :alter(number(piece), :dye(color(hue)))
    (:trim, [piece, name]) => :alter(number(piece), :trim(trim(name)))
    (:recut, [piece, cut]) => :alter(number(piece), :recut(kind(cut)))
    (:rush, [_, ..]) => :rush(numbers(rest))
    (:gossip, []) => :gossip
    (:suggest, [name, model]) => :suggest(person(name), person(model))
    (:party, []) => :party(false)
    (:party, ["anyway"]) => :party(true)
    (:quit, []) => :quit
    else => fail Misread { advice: "Say it like this: {usage.pattern}" }
  }
}

fn tonight(name: Str) -> Customer { Customer { person: person(name) } }

fn later(name: Str, day: Str) -> Customer { Customer { person: person(name), day: weekday(day) } }

fn number(word: Str) -> Int {
  word.to_int() else fail Misread { advice: "Give each piece by its number, which `rack` shows." }
}

fn numbers(words: [Str]) -> List<Int> { words.map(word => number(word)) }

fn garment(hue: Str, cut: Str) -> Garment { Garment { color: color(hue), kind: kind(cut) } }

fn person(word: Str) -> Person {
  Person.from_name(word) else fail choices("townsfolk", Person.all.map(known => known.name))
}

fn weekday(word: Str) -> Weekday {
  Weekday.from_name(word) else fail choices("days", Weekday.all.map(known => known.name))
}

fn color(word: Str) -> Color {
  Color.from_name(word) else fail choices("colors", Color.all.map(known => known.name))
}

fn trim(word: Str) -> Trim {
  Trim.from_name(word) else fail choices("trims", Trim.all.map(known => known.name))
}

fn kind(word: Str) -> Kind {
  Kind.from_name(word) else fail choices("kinds of piece", Kind.all.map(known => known.name))
}

fn choices(plural: Str, names: [Str]) -> Misread {
  Misread { advice: "The {plural} are {names.join(", ")}." }
}
