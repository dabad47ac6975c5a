import ../rules/fit { Rule }
import ../rules/gears
import ../rules/starters { Starter }
import ./shape { Shape }

test "the drawn chain sags just when the rule says that it would" (build: Build) {
  layout = Layout(Shape(build, gears.slackest(build)))
  expect (sag(layout) == 0.0) == Rule.chain_slack.holds(build)
}

test "the chain finds a way around, in every gear of every build" (build: Build) {
  for ring in build.crankset.rings {
    for cog in build.cassette.cogs {
      expect not path(Layout(Shape(build, Gear { ring, cog }))).lower_ascii().contains("nan")
    }
  }
}

test "the cage swings back as the chain gets slacker" {
  bike = Starter.classic.bike
  (upper, lower) = pulleys(Layout(Shape(bike, Gear { ring: 50, cog: 28 })))
  expect lower.x > upper.x
  (slack_upper, slack_lower) = pulleys(Layout(Shape(bike, Gear { ring: 34, cog: 11 })))
  expect slack_lower.x < slack_upper.x
}
