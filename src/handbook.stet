// The pages that are the same in every season.
import ./alterations { dye_price, families, recut_price, trim_price }
import ./commands { Usage }
import ./disguises { Disguise }
import ./garments { Color, Kind, Slot, fancy_trims, twin_threshold }
import ./judging { Remark, praise_threshold }
import ./page { Page, crowns, in_prose, signed }
import ./receipts { Verdict, delight_threshold }
import ./season { gossip_price, lease, renown_for_extra_custom }
import ./shop { laundry_days, rush_price }
import ./suggestions { sherry_price }
import ./town { Party, Person, weekday }
import ./wishes { copy_threshold }

pub fn welcome(customer: Person) -> Page {
  var page = Page.new()
  page.heading("The Costume Rental Shop")
  page.say("""
    Your aunt has run off with a harlequin and left you her shop. The masquerade season opens
    tonight, and when it ends in four weeks the landlord wants {crowns(lease)}. Give your
    customers what they ask for, get them into the society column, and never let one meet their
    twin.
    """)
  page.gap()
  page.say("""
    To begin, look at the `rack`, fit pieces to each customer by number, as in
    `dress {customer.name} 1 9 16`, and then hold the `party`. `help` lists the commands, and `rules`
    explains the rest.
    """)
  page
}

pub fn help() -> Page {
  var page = Page.new()
  page.heading("Commands")
  page.columns(Usage.all.map(usage => ["{usage.pattern}", "{usage.purpose}"]))
  page
}

pub fn theme(party: Party) -> Text { in_prose(party.theme.map(one => "{one.name}"), "or") }

pub fn calendar() -> Page {
  var page = Page.new()
  page.heading("The calendar, with each party's theme")
  page.columns(Party.all.map(party => {
    ["Week {party.week()}", "{weekday(party.day)[..3]}", "{party.title}", theme(party)]
  }))

  page
}

pub fn catalog() -> Page {
  var page = Page.new()
  page.heading("The catalog, in crowns")
  page.columns(Slot.all.map(slot => {
    kinds = Kind.all.filter(kind => kind.slot == slot)
    ["{slot.name}", kinds.map(kind => "{kind.name} {kind.price}").join(", ")]
  }))

  page.gap()
  page.say("Dye ({dye_price}): {Color.all.map(color => color.name).join(", ")}.")
  page.say(
    "Trim ({trim_price}): {fancy_trims.map(trim => trim.name).join(", ")}. Back to plain is free."
  )
  groups = families.map(family => family.map(kind => kind.name).join("/"))
  page.say("Recut ({recut_price}), within a family: {groups.join(", ")}.")
  page.say(
    "Rush ({rush_price}) cleans a piece at once. Gossip costs {gossip_price} for each party."
  )
  page.say("Sherry ({sherry_price}) is poured each time that you `suggest` a look to a customer.")
  page
}

pub fn telltale_pieces(disguise: Disguise) -> Text {
  by_slot = Slot.all.map(slot => {
    disguise.kinds.filter(kind => kind.slot == slot).map(kind => kind.name).join("/")
  })

  by_slot.filter(kinds => not kinds.is_empty()).join(", ")
}

pub fn disguises() -> Page {
  var page = Page.new()
  page.heading("Disguises and their signs")
  page.columns(Disguise.all.map(disguise => {
    ["{disguise.name}", telltale_pieces(disguise), "{disguise.color.name}"]
  }))

  page.gap()
  page.say("""
    Each of those pieces is a sign, and so is the color if three pieces have it. Three signs make
    a whole disguise, unless another has as many. Two make half of one.
    """)
  page
}

pub fn rules() -> Page {
  var page = Page.new()
  page.heading("How the season works")
  page.say("""
    PIECES. An outfit has a piece for each of up to five slots: head, face, back, body and hand.
    It comes back the day after the party, or three days after from a tardy customer, and then
    spends {laundry_days} days in the laundry.
    """)
  page.gap()
  page.say("""
    RESERVATIONS. It's free to `reserve` pieces for a later party this week, giving its day in full,
    and they can still be worn before then. If all that's fitted or reserved earlier is worn, a
    piece that's "ready" will be on the rack on its day, and one that "needs a rush" in the
    laundry. Anything that would leave it still out is refused. On the day, once the last takings
    are in, reservations become fittings. Pieces in the laundry are rushed for {crowns(rush_price)}
    each, lowest number first, and if the till can't pay, that reservation lapses.
    """)
  page.gap()
  page.say("""
    RESEMBLANCE. In each slot that either outfit fills, the same kind of piece counts 50%, the
    same color 40% and the same trim 10%. An average of {copy_threshold}% passes for a copy. At
    {twin_threshold}%, two guests in one room are twins, and both are mortified. Beware that without
    `gossip`, the mirror can miss a twin from Grimsby's.
    """)
  page.gap()
  remarks = Remark.all.map(remark => "{remark.label} {signed(remark.points)}")
  page.say("""
    STYLE. {remarks.join(", ")}. A main color takes three pieces, and a trim two. A look has been
    seen before if its wearer or half the room remembers its twin.
    """)
  page.gap()
  page.say("""
    THE COLUMN. It praises an evening's two most stylish looks of {praise_threshold} or more, for
    +2 and +1 renown, but a look with a twin is never praised. Next week, people copy the praised
    looks and their idols', if they saw or read about them. What it praises most becomes the
    fashion, though nothing lasts two weeks.
    """)
  page.gap()
  page.say("""
    SUGGESTIONS. For {crowns(sherry_price)}, `suggest NAME MODEL` has one of tonight's customers
    drop their request, and ask for a copy of the model's latest praised look of last week. It has
    to be someone else's, and one that they saw or read about. `suggest` alone lists the looks.
    """)
  page.gap()
  page.say(
    "PAY. A customer who gets their wish is pleased, or with {delight_threshold} style, delighted."
  )
  page.columns(Verdict.all.map(verdict => {
    [
      verdict.name.replace("_", " "),
      "{verdict.fee_percent}% of the fee",
      "{signed(verdict.renown)} renown",
    ]
  }))

  page.gap()
  page.say("""
    RENOWN. Begin week 2 with {renown_for_extra_custom(2)}, week 3 with {renown_for_extra_custom(3)}
    or week 4 with {renown_for_extra_custom(4)}, and each of its parties brings an extra customer.
    """)
  page
}
