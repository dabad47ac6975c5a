import ../catalog/finishing { FrameSize, Paint }
import ./build { Build }

fn painted(paint: Paint) -> Bike { Build { ..Starter.gravel.bike, paint } }

test "a bicycle joins if it's replaced, but not if it's changed or saved again" {
  last = Bench(painted(:plum), locked: [:saddle])
  expect joins(last, Bench(painted(:moss)), :fresh_start)
  expect joins(last, Bench(painted(:moss)), :changed_from(painted(:slate)))
  expect not joins(last, Bench(painted(:moss)), :changed_from(painted(:plum)))
  expect not joins(last, Bench(painted(:plum)), :fresh_start)
}

test "a showroom bicycle, in any size, joins only if it has a lock or a change" {
  bike: Bike = Build { ..each(Starter.all).bike, size: each(FrameSize.all) }
  expect not joins(Bench(bike), Bench(painted(:moss)), :fresh_start)
  expect joins(Bench(bike, locked: [:extras]), Bench(painted(:moss)), :fresh_start)
  expect joins(Bench(Build { ..bike, paint: :slate }), Bench(painted(:moss)), :fresh_start)

  saddle = Slot.saddle.parts().first_where(it => not bike.has(it)) else panic("there are four")
  expect joins(Bench(bike.with_part(saddle)), Bench(painted(:moss)), :fresh_start)
}

test "a list reads back as it was written" (listed: List<Saved>) {
  expect read_list(json.encode(listed)) == listed
}

test "a damaged record leaves the others as they were" {
  expect read_list(
    `[{"code": "A", "locked": ["fork"]}, 7, {"code": "B", "locked": 1}, {"code": "C"}]`
  ) == [Saved { code: "A", locked: ["fork"] }, Saved {}, Saved {}, Saved { code: "C" }]
}
