import ./records { live_in_ribbon, live_in_tube, status_in }
import ./samples { job_of, route }

// Screens some routes between two ribbons and two tubes, of four fibers each.
fn refusals(routes: [Route], live: [LiveFiber] = []) -> List<Reason?> {
  job = job_of([4, 4], [4, 4], [], routes)
  inventory = Inventory.of(job)
  screen(job, inventory, Survey.of(job, inventory, fiber => status_in(live, fiber)))
}

test "a route needs a fiber at each end" {
  routes = [route((1, 5), (1, 1)), route((1, 1), (3, 1)), route((1, 2), (1, 2))]
  expect refusals(routes)
    == [:no_such_fiber(:in_ribbon(routes[0].from)), :no_such_fiber(:in_tube(routes[1].to)), none]
}

test "a live fiber stops every route from its ribbon, even if it has no route itself" {
  live = live_in_ribbon(1, each(1..=4), "C-1")
  routes = [route((1, 1), (1, 1)), route((1, 2), (1, 2)), route((2, 1), (1, 3))]
  expect refusals(routes, [live]) == [:live(live), :live(live), none]
}

test "a live tube fiber stops only its own route" {
  routes = [route((1, 1), (1, 1)), route((1, 2), (1, 2))]
  live = live_in_tube(1, 1, "C-1")
  expect refusals(routes, [live]) == [:live(live), none]
}

test "routes that disagree about a fiber are both refused" {
  rival = each(route((1, 1), (2, 2)), route((2, 2), (1, 1)))
  expect refusals([route((1, 1), (1, 1)), rival]) == [:conflicts_with(2), :conflicts_with(1)]
}

test "a route that's asked for twice is cleared once" {
  twice = route((1, 1), (1, 1))
  expect refusals([twice, twice]) == [none, :repeats(1)]
  expect refusals([twice, twice, route((1, 1), (2, 1))])
    == [:conflicts_with(3), :repeats(1), :conflicts_with(1)]
}
