import ./samples { job_of, route, straight }

fn whole(ribbons: [Size], tubes: [Size], routes: [Route]) -> List<Int> {
  whole_ribbons(job_of(ribbons, tubes, [], routes), Set.of(routes)).keys()
}

test "a ribbon that lands in order on a tube of its size is fused whole" {
  expect whole([12, 4], [4, 12], straight(1, 2, 12) + straight(2, 1, 4).reversed()) == [1, 2]
}

test "one that's short of a route isn't" {
  var routes = straight(1, 1, 4)
  _ = routes.remove(each(0..4))
  expect whole([4], [4], routes).is_empty()
}

test "nor is one that's crossed, reversed or shared between tubes" {
  crossed = straight(1, 1, 1) + [route((1, 2), (1, 3)), route((1, 3), (1, 2))]
  reversed = [route((1, 1), (1, 3)), route((1, 2), (1, 2)), route((1, 3), (1, 1))]
  split = straight(1, 1, 2) + [route((1, 3), (2, 3))]
  expect whole([3], [3, 3], each(crossed, reversed, split)).is_empty()
}

test "tubes with the same number in two cables aren't one tube" {
  var job = job_of([2], [2], [], straight(1, 1, 2))
  job.cables["West"] = job.cables["East"]
  job.routes[1].to.cable = "West"
  expect whole_ribbons(job, Set.of(job.routes)).is_empty()
}

test "the tube has to match, and be one that can be ribbonized" {
  expect whole([12], [24], straight(1, 1, 12)).is_empty()

  var job = job_of([4], [4], [], straight(1, 1, 4))
  job.cables["East"][0].can_be_ribbonized = false
  expect whole_ribbons(job, Set.of(job.routes)).is_empty()
}

test "one fiber isn't a mass fusion" { expect whole([1], [1], straight(1, 1, 1)).is_empty() }
