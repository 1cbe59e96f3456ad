import ./samples { job_of, route }

test "a ribbon has the colors that the planner gave it, and a tube the standard ones" {
  var job = job_of([2], [24], [], [])
  job.ribbons.push(Ribbon { fibers: [Color { hue: :red }, Color { hue: :green }] })

  expect job.color_of(:in_ribbon(RibbonFiber { ribbon: 1, position: 2 })) == Color { hue: :orange }
  expect job.color_of(:in_ribbon(RibbonFiber { ribbon: 2, position: 2 })) == Color { hue: :green }
  expect job.color_of(:in_tube(TubeFiber { cable: "East", tube: 1, position: 24 }))
    == Color { hue: :aqua, stripes: 1 }
}

test "a fiber outside the job has no color" {
  job = job_of([12], [12], [], [])
  end = each((0, 1), (2, 1), (1, 0), (1, 13), (Int.min_value(), 1), (1, Int.min_value()))
  outside = route(end, end)

  expect job.color_of(:in_ribbon(outside.from)) is none
  expect job.color_of(:in_tube(outside.to)) is none
  expect job.color_of(:in_tube(TubeFiber { cable: "West", tube: 1, position: 1 })) is none
}
