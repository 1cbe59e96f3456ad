// A list of existing splices is saved as JSON between visits.

import json

import breakout { ExistingSplice, Job }

import ../samples { fused, job_of, mass_fused, something_else, straight }

fn read_back(list: List<ExistingSplice>) -> List<ExistingSplice> {
  json.decode<List<ExistingSplice>>(json.encode(list))
}

test "a list reads back the same, even if it's wrong or empty" {
  var odd = fused((9, 0), (1, 1), (0, -1))
  if edit odd.kind is :single(route) { route.to.cable = "\"\nÖ" }
  list: List<ExistingSplice> = [
    fused((1, 1), (1, 1), (1, 1)),
    mass_fused(2, 2, (1, 2)),
    something_else((1, 3)),
    odd,
  ]

  expect read_back(list) == list
  expect read_back([]).is_empty()
}

test "so does any list" (list: List<ExistingSplice>) { expect read_back(list) == list }

test "three visits get the same sheets if the list is saved between them" {
  var job = job_of([4, 4, 4], [4, 4, 4], [12], []), saved: Text = "[]"
  for ribbon in 1..=3 {
    job.routes = straight(ribbon, ribbon, 4)
    reopened = Job { ..job, existing: json.decode<List<ExistingSplice>>(saved) }
    sheet = breakout.plan(reopened, _ => :dark)
    expect sheet == breakout.plan(job, _ => :dark)

    saved = json.encode(sheet.existing_after())
    job.existing = breakout.plan(job, _ => :dark).existing_after()
  }

  expect job.existing.size == 3
}

test "a list that was saved earlier still opens, unless it's cut short" {
  saved = `[{"place":{"tray":1,"position":1},"kind":{"single":{"from":{"ribbon":1,"position":2},`
    + `"to":{"cable":"East","tube":3,"position":4}}}},`
    + `{"place":{"tray":1,"position":2},"kind":{"mass":{"ribbon":2,"cable":"East","tube":1}}},`
    + `{"place":{"tray":2,"position":1},"kind":"other"}]`

  expect json.decode<List<ExistingSplice>>(saved)
    == [fused((1, 2), (3, 4), (1, 1)), mass_fused(2, 1, (1, 2)), something_else((2, 1))]
  for size in 0..saved.size {
    expect json.try_decode<List<ExistingSplice>>(saved[..size]) is none
  }
}
