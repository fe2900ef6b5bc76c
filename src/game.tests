import ./helpers { flat }
import ./town { Party }

fn Game.say(edit self, line: Str) -> Text { flat(@respond(line) else Page.new()) }

fn Game.name_of(self, customer: Size) -> Str {
  @season.customers_at(@season.tonight)[customer].person.name
}

test "a piece is bought, altered and taken off in front of the mirror" {
  var game = Game.new(1)
  name = "{game.name_of(0)}"
  expect game.say("buy gold cape for {name}").starts_with("Bought piece 19: gold cape. You have 32")
  expect game.say("recut 19 wings").contains("Wearing: gold wings.")
  expect game.say("dress {name} 4 7").contains("Looks like a motley bat.")
  expect game.say("undress {name} 7").contains("Wearing: black ears, gold wings.")
  expect game.say("dress {game.name_of(1)} 4").starts_with("You take piece 4 back from")
  expect not game.say("undress {name}").contains("Wearing")
}

test "a refused command says why, and changes nothing" {
  var game = Game.new(1)
  name = "{game.name_of(0)}"
  outsider = game.season.guests_at(:supper)[2].person
  (line, reason) = each(
    ("dress {name} 1 19", "There's no piece 19."),
    ("dress {name} 2 18 17", "Pieces 18 and 17 are both for the hand."),
    ("dye 0 gold", "There's no piece 0."),
    ("buy gold cape for {outsider.name}", "isn't one of tonight's customers."),
    ("undress {name} 1", "You can only take off"),
    ("dye 1 black", "It's like that already."),
    ("recut 1 cape", "There's no way to recut tophat into cape."),
    ("rush 1", "Piece 1 is on the rack. Only a piece in the laundry can be rushed."),
    ("party", "would have to stay home."),
  )
  expect game.say(line).contains(reason)
  expect game.season.shop == Game.new(1).season.shop and game.season.past.is_empty()
}

test "the till can't be overdrawn" {
  var game = Game.new(1)
  for _ in 0..3 { _ = game.say("buy gold gown") }
  expect game.say("buy gold gown") == "You can't afford that with 4 crowns."
}

test "Friday's cape can't go out on Saturday unless it's back and rushed" (seed: u8) {
  var game = Game.new(seed)
  for _ in 0..3 { _ = game.say("party anyway") }
  wearer = game.season.customers_at(:opera)[0].person
  _ = game.say("dress {wearer.name} 9")
  _ = game.say("party anyway")
  expect game.say("dress {game.name_of(0)} 9").ends_with("It has to be back and clean first.")
  expect game.say("rush 9 9").starts_with("Cleaned") == not wearer.tardy
  expect game.say("dress {game.name_of(0)} 9").contains("Wearing: black cape") == not wearer.tardy
}

// Pieces 1, 9 and 12 are in the laundry.
fn with_laundry(till: Size) -> Game {
  var game = Game.new(1)
  for at in [0, 8, 11] { game.season.shop.fit(:ada, at) }
  game.season.shop.rent(:ada, due: 1)
  game.season.shop.start_day(1)
  game.season.shop.pay(game.season.shop.crowns - till)
  game
}

fn Game.in_laundry(self) -> List<Int> {
  pieces = @season.shop.pieces
  List.filled_by(pieces.size, at => at + 1).filter(number => pieces[number - 1].place != :rack)
}

test "a rush cleans every piece that it names, and each is paid for once" {
  var game = with_laundry(till: 4)
  expect game.say("rush 12 1 12") == "Cleaned, and back on the rack. You have 0 crowns."
  expect game.in_laundry() == [9]
}

test "a rush that's refused for one piece cleans none" {
  var game = with_laundry(till: 5)
  (line, reason) = each(
    ("rush 1 9 12", "You can't afford that with 5 crowns."),
    ("rush 1 2", "Piece 2 is on the rack. Only a piece in the laundry can be rushed."),
    ("rush 1 19", "There's no piece 19."),
  )
  expect game.say(line) == reason
  expect game.in_laundry() == [1, 9, 12] and game.season.shop.crowns == 5
}

test "a party waits for the last customer to be dressed" {
  var game = Game.new(3)
  _ = game.say("dress jasper 1")
  expect game.say("party") == "Lady Ada would have to stay home. To allow that, say `party anyway`."
  _ = game.say("dress ada 2")
  expect game.say("party").starts_with("== The Lorgnette") and game.season.tonight == :regatta
}

test "the README's first night goes as it says" {
  var game = Game.new(3)
  expect game.season.customers_at(:supper).map(guest => guest.wish)
    == [:disguise(:magician), :disguise(:magician)]
  for line in [
    "dress jasper 1 6 9",
    "dress ada 10 12 16",
    "dye 10 violet",
    "buy violet domino for ada",
    "gossip",
  ] {
    _ = game.say(line)
  }

  report = game.say("party")
  expect report.contains("A nod, too, to Lady Ada, a violet magician from the little rental shop:")
  expect report.contains("Jasper the actor is pleased 13 crowns +1 renown")
  expect report.contains("Lady Ada is pleased 22 crowns +2 renown")
  _ = game.say("party anyway")
  expect game.season.guests.any(
    guest => guest.wish is :imitate(memory) and memory.look.wearer == :ada
  )
}

test "a customer keeps the style that the mirror gave them when the others are dressed" {
  var game = Game.new(343)
  for line in ["dress hugo 7 12 17", "dress cora 4 11 15", "party"] { _ = game.say(line) }

  // Kit wears Cora's cat, which half of the room will remember once everyone has come.
  forecast = "Style 3: whole disguise +3, on theme +2, seen it before -2."
  proviso = "If those who aren't dressed stay home, it will be 5."
  expect game.say("dress kit 4 11 15").contains("{forecast} {proviso}")
  for line in ["dress basil 1", "dress nell 2"] { _ = game.say(line) }
  last_look = game.say("mirror kit")
  expect last_look.contains(forecast) and not last_look.contains("stay home")
}

test "each week's last column names the fashion that the next week has" (seed: u8) {
  var game = Game.new(seed)
  for party in Party.all {
    _ = game.say("party anyway")
    has_decree = game.say("column").ends_with(flat(column.decree(game.season.fashion)))
    expect has_decree == (party is :regatta | :garden | :grotto)
  }
}

test "each page answers to its own command" {
  var game = Game.new(3)
  (line, start) = each(
    ("tonight", "== Week 1, Tuesday"),
    ("week", "== Booked for Friday"),
    ("rack", "== The rack"),
    ("calendar", "== The calendar"),
    ("catalog", "== The catalog"),
    ("disguises", "== Disguises"),
    ("rules", "== How the season works"),
    ("help", "== Commands"),
    ("who ada", "== Lady Ada"),
    ("mirror ada", "Lady Ada (pays 22"),
    ("waltz", "That isn't a command."),
  )
  expect game.say(line).starts_with(start)
}

test "the column can be read again, and the last party ends the game" {
  var game = Game.new(1)
  expect game.say("column") == "There's no column until after the first party."
  for _ in 0..10 {
    expect game.say("party anyway").starts_with(game.say("column"))
  }

  expect not game.is_finished()
  expect game.say("party anyway").contains("The season is over") and game.is_finished()
}

// Ada pays 11 crowns on Tuesday, and what she wears is still in the laundry on Friday.
test "reservations become fittings once the takings are in" {
  var game = Game.new(3)
  game.season.shop.pay(40)
  for at in [0, 17] { game.season.reserve(:hugo, :regatta, at) }
  _ = game.say("dress ada 1 9")
  expect game.say("party anyway")
    .contains("= Piece 1 was rushed for Mayor Hugo. Rushes cost 2 crowns. == Week 1, Friday")
  shop = game.season.shop
  expect "{shop.fitting(:hugo)}" == "black tophat, blue cutlass" and shop.crowns == 11 - 2
  expect shop.pieces[8].place is :laundry(_)
  expect not game.say("column").contains("rushed")
}
