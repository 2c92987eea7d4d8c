const peak: Peak = Peak { test: 1, force: 500, deflection: 3 }

fn Lots.states(self, name: Str) -> List<specimen.State> { @specimens(name).map(Specimen.state) }

test "each lot counts its specimens from 1, and lots are listed oldest first" {
  var lots = Lots()
  joins: List<(LotName, Int)> = [("b", 1), ("a", 1), ("b", 2), ("B", 1)]
  for (name, number) in joins {
    lots.put_in(name)
    expect lots.in_press()?.number == number
  }

  expect lots.names() == ["b", "a", "B"]
  expect lots.specimens("A") fails :no_lot
}

test "a test only counts for the specimen in the press" {
  var lots = Lots()
  lots.put_in("a")
  lots.put_in("a")
  lots.record(peak, is_collapse: false)
  lots.put_in(none)
  lots.record(peak, is_collapse: true)
  expect lots.states("a") == [:untested, :unbroken]
}

test "what's found of the carton in the press is kept until the next one, even without a lot" {
  var lots = Lots()
  lots.put_in("a")
  lots.set_excluded(Label { lot: "a", number: 1 }, true)
  lots.record(peak, is_collapse: false)
  lots.forget("a")
  lots.record(Peak { ..peak, test: 2, force: 400 }, is_collapse: true)
  expect lots.carton is :loose(found) and found.has_collapsed and found.best == peak

  if each(true, false) {
    lots.put_in("a")
  } else {
    lots.put_in(none)
    lots.join("a")
  }

  expect lots.specimens("a") == [Specimen {}]
}

test "there's room for 100 lots of 100, and a carton that doesn't fit leaves the last one in" {
  var lots = Lots()
  for lot in 1..=100 {
    for _ in 0..100 { lots.put_in(LotName("{lot}")) }
  }

  expect lots.put_in(each("1", "100", "101")) fails :no_room
  expect lots.in_press() == Label { lot: "100", number: 100 }
  expect lots.names() == List.filled_by(100, index => "{index + 1}")

  lots.put_in(none)
  expect lots.in_press() is none
}

test "forgetting a lot leaves another lot's specimen in the press" {
  var lots = Lots()
  lots.put_in("a")
  lots.put_in("b")
  lots.forget("a")
  lots.record(peak, is_collapse: true)
  expect lots.states("b") == [:collapsed]
  expect lots.forget("a") fails :no_lot
}

test "a forgotten lot makes room, and begins again as the newest" {
  var lots = Lots()
  for lot in 1..=100 { lots.put_in(LotName("{lot}")) }
  lots.forget("1")
  lots.put_in("1")
  expect lots.names().last() == "1" and lots.states("1") == [:untested]
  expect lots.put_in("101") fails :no_room
}

test "a join has the same room as a new carton, and one that's refused can try another lot" {
  var lots = Lots()
  for lot in 1..=100 { lots.put_in(LotName("{lot}")) }
  for _ in 2..=100 { lots.put_in("1") }
  full: LotName = each("1", "101")
  expect lots.join(full) fails :in_lot

  lots.put_in(none)
  lots.record(peak, is_collapse: true)
  expect lots.join(full) fails :no_room
  expect lots.in_press() is none and lots.names().size == 100 and lots.specimens("1").size == 100

  lots.join("2")
  expect lots.states("2") == [:untested, :collapsed]
}
