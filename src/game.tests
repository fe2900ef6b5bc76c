import ./helpers { after_parties, flat, numbers_at, play, say, till }
import ./town { Party }

fn Game.name_of(self, customer: Size) -> Str {
  @season.customers_at(@season.tonight)[customer].person.name
}

test "a piece is bought, altered and taken off in front of the mirror" {
  var game = Game.new(1)
  name = "{game.name_of(0)}"
  expect say(edit game, "buy gold cape for {name}")
    .starts_with("Bought piece 19: gold cape. You have 32")
  expect say(edit game, "recut 19 wings").contains("Wearing: gold wings.")
  expect say(edit game, "dress {name} 4 7").contains("Looks like a motley bat.")
  expect say(edit game, "undress {name} 7").contains("Wearing: black ears, gold wings.")
  expect say(edit game, "dress {game.name_of(1)} 4").starts_with("You take piece 4 back from")
  expect not say(edit game, "undress {name}").contains("Wearing")
}

test "Friday's cape can't go out on Saturday unless it's back and rushed" (seed: u8) {
  var game = after_parties(3, seed)
  wearer = game.season.customers_at(:opera)[0].person
  _ = say(edit game, "dress {wearer.name} 9")
  _ = say(edit game, "party anyway")
  expect say(edit game, "dress {game.name_of(0)} 9").ends_with("It has to be back and clean first.")
  expect say(edit game, "rush 9 9").starts_with("Cleaned") == not wearer.tardy
  expect say(edit game, "dress {game.name_of(0)} 9").contains("Wearing: black cape")
    == not wearer.tardy
}

// Pieces 1, 9 and 12 are in the laundry until day 3, and the other 15 are on the rack.
fn with_laundry(in_till: Size) -> Game {
  var game = Game.new(1)
  for at in [0, 8, 11] { game.season.shop.fit(:ada, at) }
  game.season.shop.rent(:ada, due: 1)
  game.season.shop.start_day(1)
  game.season.shop.pay(till(game) - in_till)
  game
}

test "a rush cleans every piece that it names, and each is paid for once" {
  var game = with_laundry(in_till: 4)
  expect say(edit game, "rush 12 1 12") == "Cleaned, and back on the rack. You have 0 crowns."
  expect numbers_at(game, :laundry(3)) == [9] and numbers_at(game, :rack).size == 17
}

test "a rush that's refused for one piece cleans none" {
  var game = with_laundry(in_till: 5)
  (line, reason) = each(
    ("rush 1 9 12", "You can't afford that with 5 crowns."),
    ("rush 1 2", "Piece 2 is on the rack. Only a piece in the laundry can be rushed."),
    ("rush 1 19", "There's no piece 19."),
  )
  expect say(edit game, line) == reason
  expect numbers_at(game, :laundry(3)) == [1, 9, 12] and numbers_at(game, :rack).size == 15
  expect till(game) == 5
}

test "a party waits for the last customer to be dressed" {
  var game = Game.new(3)
  _ = say(edit game, "dress jasper 1")
  expect say(edit game, "party")
    == "Lady Ada would have to stay home. To allow that, say `party anyway`."
  _ = say(edit game, "dress ada 2")
  expect say(edit game, "party").starts_with("== The Lorgnette") and game.season.tonight == :regatta
}

test "the README's first night goes as it says" {
  var game = Game.new(3)
  expect game.season.customers_at(:supper).map(guest => guest.wish)
    == [:disguise(:magician), :disguise(:magician)]
  expect say(edit game, "dress jasper 1 6 9").ends_with(
    "Wearing: black tophat, black domino, black cape. Looks like a black magician. Wish granted."
      + " Style 6: whole disguise +3, on theme +2, a main color +1."
      + " Careful: Cora the baker is said to be going as a violet magician."
  )
  play(edit game, ["dress ada 10 12 16", "dye 10 violet", "buy violet domino for ada"])
  expect say(edit game, "gossip").contains("Close, but safe: 62% like Cora the baker.")

  report = say(edit game, "party")
  expect report.contains(
    "A nod, too, to Lady Ada, a violet magician from the little rental shop:"
      + " violet domino, violet cape, black tailcoat, violet wand. == The takings"
  )
  expect report.contains("Jasper the actor is pleased 13 crowns +1 renown")
  expect report.contains("Lady Ada is pleased 22 crowns +2 renown")
  _ = say(edit game, "party anyway")
  expect game.season.guests.any(
    guest => guest.wish is :imitate(memory) and memory.look.wearer == :ada
  )
}

test "a customer keeps the style that the mirror gave them when the others are dressed" {
  var game = Game.new(343)
  play(edit game, ["dress hugo 7 12 17", "dress cora 4 11 15", "party"])

  // Kit wears Cora's cat, which half of the room will remember once everyone has come.
  forecast = "Style 3: whole disguise +3, on theme +2, seen it before -2."
  proviso = "If those who aren't dressed stay home, it will be 5."
  expect say(edit game, "dress kit 4 11 15").contains("{forecast} {proviso}")
  play(edit game, ["dress basil 1", "dress nell 2"])
  last_look = say(edit game, "mirror kit")
  expect last_look.contains(forecast) and not last_look.contains("stay home")
}

test "each week's last column names the fashion that the next week has" (seed: u8) {
  var game = Game.new(seed)
  for party in Party.all {
    _ = say(edit game, "party anyway")
    has_decree = say(edit game, "column").ends_with(flat(column.decree(game.season.fashion)))
    expect has_decree == (party is :regatta | :garden | :grotto)
  }
}

test "each page answers to its own command" {
  var game = Game.new(3)
  (line, start) = each(
    ("tonight", "== Week 1, Tuesday"),
    ("week", "== Booked for Friday"),
    ("rack", "== The rack"),
    ("calendar", "== The calendar"),
    ("catalog", "== The catalog"),
    ("disguises", "== Disguises"),
    ("rules", "== How the season works"),
    ("help", "== Commands"),
    ("who ada", "== Lady Ada"),
    ("mirror ada", "Lady Ada (pays 22"),
    ("waltz", "That isn't a command."),
  )
  expect say(edit game, line).starts_with(start)
}

test "the column can be read again, and the last party ends the game" {
  var game = Game.new(1)
  expect say(edit game, "column") == "There's no column until after the first party."
  for _ in 0..10 {
    expect say(edit game, "party anyway").starts_with(say(edit game, "column"))
  }

  expect not game.is_finished()
  expect say(edit game, "party anyway").contains("The season is over") and game.is_finished()
}

test "a season in which nobody is dressed ends far short of the lease" {
  var game = after_parties(10)
  report = say(edit game, "party anyway")
  expect not report.contains("Now in fashion") and not report.contains("As for next week")
  expect report.contains(
    "You finish with 40 crowns and -66 renown."
      + " Mothers mention you to children who won't get dressed."
      + " You are 360 crowns short of the lease."
  )
}

// Ada pays 11 crowns on Tuesday, and what she wears is still in the laundry on Friday.
test "reservations become fittings once the takings are in" {
  var game = Game.new(3)
  game.season.shop.pay(40)
  for at in [0, 17] { game.season.reserve(:hugo, :regatta, at) }
  _ = say(edit game, "dress ada 1 9")
  expect say(edit game, "party anyway")
    .contains("= Piece 1 was rushed for Mayor Hugo. Rushes cost 2 crowns. == Week 1, Friday")
  shop = game.season.shop
  expect "{shop.fitting(:hugo)}" == "black tophat, blue cutlass" and shop.crowns == 11 - 2
  expect shop.pieces[8].place is :laundry(_)
  expect not say(edit game, "column").contains("rushed")
}
