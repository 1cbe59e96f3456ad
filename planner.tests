import ./color { Color }
import ./samples { job_of, route, straight }

fn outcomes(job: Job) -> List<Outcome> {
  inventory = Inventory.of(job)
  draft_rows(job, inventory, Survey.of(job, inventory, _ => :dark)).map(row => row.outcome)
}

test "a single fusion has its place, and the color at each end" {
  joint = Joint {
    place: Place { tray: 1, position: 1 },
    fusion: :single,
    ribbon_color: Color { hue: :green },
    tube_color: Color { hue: :blue, stripes: 1 },
  }

  expect outcomes(job_of([12], [24], [6], [route((1, 3), (1, 13))])) == [:spliced(joint)]
}

test "a mass fusion's routes share one position" {
  for outcome in outcomes(job_of([12], [12], [1], straight(1, 1, 12))) {
    expect outcome is :spliced(Joint { place: Place { tray: 1, position: 1 }, fusion: :mass, .. })
  }
}

test "a ribbon with a refused route is broken out for the others" {
  expect outcomes(job_of([2], [2, 2], [6], straight(1, 1, 2) + [route((1, 2), (2, 2))])) is [
    :spliced(Joint { fusion: :single, .. }),
    :unplannable(:conflicts_with(3)),
    :unplannable(:conflicts_with(2)),
  ]
}

test "routes that the trays have no room for are unplannable" {
  expect outcomes(job_of([2, 2], [2, 2], [1], straight(1, 1, 2) + straight(2, 2, 2)))
    is [:spliced(_), :spliced(_), :unplannable(:no_tray_room), :unplannable(:no_tray_room)]
}
