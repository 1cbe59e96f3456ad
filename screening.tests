import ./inventory
import ./job { RibbonFiber }
import ./samples { job_of, route }
import ./survey

// Screens some routes between two ribbons and two tubes, of four fibers each.
fn refusals(routes: [Route], live: [Fiber] = []) -> List<Reason?> {
  job = job_of([4, 4], [4, 4], [], routes)
  existing = inventory.of(job)
  screen(job, existing, survey.of(job, existing, fiber => if live.has(fiber) {
    :live("C-1")
  } else {
    :dark
  }))
}

test "a route needs a fiber at each end" {
  routes = [route((1, 5), (1, 1)), route((1, 1), (3, 1)), route((1, 2), (1, 2))]
  expect refusals(routes)
    == [:no_such_fiber(:in_ribbon(routes[0].from)), :no_such_fiber(:in_tube(routes[1].to)), none]
}

test "a live fiber stops every route from its ribbon, even if it has no route itself" {
  fiber = Fiber.in_ribbon(RibbonFiber { ribbon: 1, position: each(1..=4) })
  live = Reason.live(LiveFiber { fiber, circuit: "C-1" })
  routes = [route((1, 1), (1, 1)), route((1, 2), (1, 2)), route((2, 1), (1, 3))]
  expect refusals(routes, [fiber]) == [live, live, none]
}

test "a live tube fiber stops only its own route" {
  routes = [route((1, 1), (1, 1)), route((1, 2), (1, 2))]
  fiber = Fiber.in_tube(routes[0].to)
  expect refusals(routes, [fiber]) == [:live(LiveFiber { fiber, circuit: "C-1" }), none]
}

test "routes that disagree about a fiber are both refused" {
  rival = each(route((1, 1), (2, 2)), route((2, 2), (1, 1)))
  expect refusals([route((1, 1), (1, 1)), rival]) == [:conflicts_with(2), :conflicts_with(1)]
}

test "a route that's asked for twice is cleared once" {
  twice = route((1, 1), (1, 1))
  expect refusals([twice, twice]) == [none, :repeats(1)]
  expect refusals([twice, twice, route((1, 1), (2, 1))])
    == [:conflicts_with(3), :repeats(1), :conflicts_with(1)]
}
