import ./works { Stroke }

test "every village starts with most of its homes, whatever the bay" {
  for village in found_all(Delta(each(1, 2, 3, 4, 5, 96))) {
    expect village.homes() > lot_count / 2 and village.fortune() == :sinking
  }
}

test "a village drowns with its marsh, and is settled again when marsh returns" {
  var delta = Delta(1)
  var village = Village("Saltwick", coast.islands[1], delta)
  for lot in village.lots {
    Stroke { work: :opening, from: lot.place, to: lot.place }.apply(edit delta)
  }

  village.review(delta)
  expect village.fortune() == :drowned and village.lots[0].house == :ruined

  village.review(Delta(1))
  expect village.fortune() == :rising and village.lots[0].house == :lived_in
}

test "thin marsh keeps the houses that it has, but gets no new ones" {
  house: House = each(:unbuilt, :lived_in, :ruined)
  expect house.on(marsh.Patch { cover: 150 }) == house
}
