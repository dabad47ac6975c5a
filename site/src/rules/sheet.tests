import ./starters { Starter }

test "the gravel bike's sheet adds up" {
  bike = Starter.gravel.bike
  expect lines(bike).map(line => "{line.price}").join(" ")
    == "849.00 329.95 449.00 119.90 219.95 214.50 104.95 89.95 319.00 114.95 99.95 0.00"
  expect total(bike) == 2911.10
  expect grams(bike) == 8890
}
