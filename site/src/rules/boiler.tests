fn after_steps(take boiler: Boiler, burner: Burner, steps: Int) -> Boiler {
  for _ in 0..steps { boiler = boiler.after(burner) }
  boiler
}

test "it gives nothing for 30 minutes, and then 6 MW until its oil is gone" {
  var boiler = Boiler {}
  heats = List.filled_by(110, _ => {
    boiler = boiler.after(:on)
    Int(boiler.heat)
  })

  expect heats == List.filled(6, 0) + List.filled(96, 500_000) + List.filled(8, 0)
  expect boiler.oil == 0
}

test "five minutes Off starts the wait again, however long it had been On" {
  rested = after_steps(Boiler {}, :on, each(4, 6, 20)).after(:off)
  expect rested.heat == 0 and after_steps(rested, :on, 6).oil == rested.oil
  expect after_steps(rested, :on, 7).oil == rested.oil - 500_000
}
