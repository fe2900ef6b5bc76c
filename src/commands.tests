fn advice(line: Str) -> Text {
  _ = parse(line) catch e { return e.advice }
  "understood"
}

test "case, commas and extra spaces don't matter" {
  expect parse("  Dress ADA 1,2,  3 ") == :give(Customer { person: :ada }, [1, 2, 3])
  expect parse(" \t") is none
}

test "each form of command is read" {
  view = each(View.all)
  expect parse(view.name) == :show(view)
  tonight = Customer { person: :kit }
  friday = Customer { person: :kit, day: :friday }
  expect parse("undress kit") == :take_back(tonight, [])
  expect parse("buy gold cape") == :buy(Garment { kind: :cape, color: :gold }, none)
  expect parse("buy gold cape for kit") == :buy(Garment { kind: :cape, color: :gold }, tonight)
  expect parse("reserve kit Friday 2 3") == :give(friday, [2, 3])
  expect parse("release kit saturday") == :take_back(Customer { person: :kit, day: :saturday }, [])
  expect parse("mirror kit friday") == :mirror(friday)
  expect parse("dye 4 blue") == :alter(4, :dye(:blue))
  expect parse("trim 4 lace") == :alter(4, :trim(:lace))
  expect parse("recut 4 wings") == :alter(4, :recut(:wings))
  expect parse("rush 4 5") == :rush([4, 5])
  expect parse("suggest kit ada") == :suggest(:kit, :ada)
  expect parse("party") == :party(false) and parse("party anyway") == :party(true)
}

test "a mistake gets advice" {
  expect advice("waltz") == "That isn't a command. Try `help`."
  expect advice("dress ada") == "Say it like this: dress NAME NUMBER..."
  expect advice("reserve ada friday") == "Say it like this: reserve NAME DAY NUMBER..."
  expect advice("reserve ada fri 2").starts_with("The days are monday, tuesday,")
  expect advice("rack 3") == "Say it like this: rack"
  expect advice("dress ada cape") == "Give each piece by its number, which `rack` shows."
  expect advice("trim 1 fur") == "The trims are plain, feathers, sequins, lace, tatters."
}

test "any line is either read or answered" (line: Text) { expect not advice(line).is_empty() }
