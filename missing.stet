// Which of a route's fibers a job lacks, and the words for that. A wanted route and an existing
// splice are judged in the same way.

import ./job { Fiber, Job, Route }
import ./quoting { quoted }

pub type Missing =
  | cable(Text)  // The tube fiber is missing, since the job has no cable of this name.
  | fiber(Fiber)

// If both of the route's ends are missing, this returns the ribbon's.
pub fn in_route(job: Job, route: Route) -> Missing? {
  if not job.has_ribbon_fiber(route.from) { return :fiber(:in_ribbon(route.from)) }
  if job.has_tube_fiber(route.to) { return none }
  if job.cables.has(route.to.cable) { :fiber(:in_tube(route.to)) } else { :cable(route.to.cable) }
}

pub fn cable_words(name: Str) -> Text { "there's no cable named {quoted(name)}" }

pub fn fiber_words(fiber: Fiber) -> Text { "there's no {fiber}" }
