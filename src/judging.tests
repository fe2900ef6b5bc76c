import ./garments { Color }
import ./helpers { outfit }

fn vampire(wearer: Person, color: Color) -> Look {
  Look { wearer, outfit: outfit(color, [:fangs, :cape, :tailcoat]) }
}

fn supper(looks: [Look]) -> Room { Room { party: :supper, fashion: Fashion {}, looks } }

test "a look can earn every kind remark at once" {
  look = Look { wearer: :ada, outfit: outfit(:violet, disguises.Disguise.magician.kinds, :lace) }
  fashion = Fashion { disguise: :magician, color: :violet, trim: :lace }
  room = Room { party: :supper, fashion, looks: [look] }
  expect room.remarks(look, []) == Remark.all.filter(remark => remark != :stale)
  expect style(room.remarks(look, [])) == 12
}

test "having no color or disguise isn't fashionable when none is in fashion" {
  look = Look { wearer: :ada, outfit: outfit(:black, [:cape, :ears]) }
  expect supper([look]).remarks(look, []).is_empty()
}

test "twins are both passed over, while the same cut in another color is safe" {
  room = supper([vampire(:ada, :black), vampire(:hugo, :black), vampire(:kit, :gold)])
  expect room.looks.map(look => room.twins_of(look).map(twin => twin.wearer))
    == [[:hugo], [:ada], []]
  expect room.praised([]) == [vampire(:kit, :gold)]
}

test "the column praises two looks, by style and then by purse" {
  room = supper([vampire(:cora, :blue), vampire(:ada, :black), vampire(:kit, :green)])
  expect room.praised([]).map(look => look.wearer) == [:kit, :ada]
}

test "praise takes five style" {
  four = Look { wearer: :ada, outfit: outfit(:blue, [:ears, :whiskers, :tail]) }
  five = Look { ..four, wearer: :felix }
  expect style(supper([four]).remarks(four, [])) == 4 and supper([four]).praised([]).is_empty()
  expect style(supper([five]).remarks(five, [])) == 5 and supper([five]).praised([]) == [five]
}

test "a look is stale to its wearer's eye, or to half the room's" {
  past = [Evening { party: :supper, looks: [vampire(:ada, :black)], praised: [] }]
  repeat = vampire(:kit, :black)
  pair = [repeat, vampire(:ada, :gold)]
  expect supper(pair).remarks(repeat, past).has(:stale)
  expect not supper(pair + [vampire(:hugo, :blue)]).remarks(repeat, past).has(:stale)

  own = vampire(:ada, :black)
  expect supper([own, vampire(:kit, :gold), vampire(:hugo, :blue)]).remarks(own, past).has(:stale)
}
