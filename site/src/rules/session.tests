import ./starters { Starter }

test "Undo retraces every kind of step, locks and all, and Redo takes them again" {
  var session = Session(Bench(Starter.gravel.bike, locked: [:frame, :fork]))
  var seen: List<Bench> = [session.bench]
  for step in 0..4 {
    match step {
      0 => session.lock(:tires)
      1 => _ = session.change_to(session.bench.bike.with_part(:saddle(:leather)))
      2 => session.unlock([:frame, :tires])
      else => session.start_from(Starter.tourer.bike)
    }

    seen.push(session.bench)
  }

  expect seen.map(bench => bench.locked.size) == [2, 3, 3, 1, 0]
  for bench in reverse seen[..4] {
    session.step_back()
    expect session.bench == bench
  }

  expect not session.history.can_undo()
  for bench in seen[1..] {
    session.step_forward()
    expect session.bench == bench
  }
}

test "a change that's refused, or that changes nothing, isn't a step" {
  bike = Starter.gravel.bike
  var session = Session(Bench(bike, locked: [:saddle]))
  expect not session.change_to(bike.with_part(:saddle(:leather)))
  expect session.change_to(bike)
  session.unlock([:frame])
  expect not session.history.can_undo()
}
