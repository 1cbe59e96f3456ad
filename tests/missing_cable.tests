// A cable that the job lacks is reported by its name, with every character in plain view.

import breakout { ExistingSplice, MassFusion, Route }

import ../reading { marks, verdicts }
import ../samples { job_of, mass_fused, route, something_else, straight }

fn route_to(cable: Str, position: Int) -> Route {
  var wanted = route((1, position), (1, 4))
  wanted.to.cable = cable
  wanted
}

fn mass_fused_to(cable: Str) -> ExistingSplice {
  ExistingSplice { ..something_else((1, 1)), kind: :mass(MassFusion { ribbon: 1, cable, tube: 1 }) }
}

test "a route to a missing cable names it, unless its ribbon fiber is missing too" {
  routes = straight(1, 1, 3) + [
    route_to("East\u{200E}", 4),
    route_to("East ", 4),
    route_to("Eats", 4),
    route((1, 4), (2, 4)),
    route_to("Eats", 5),
  ]

  sheet = breakout.plan(job_of([4], [4], [12], routes), _ => :dark)
  expect verdicts(sheet)[..3] == ["single 1.1", "single 1.2", "single 1.3"]
  expect "{sheet}".split_text("\n\n").get(2) == """
    Unplannable
    Route  From              To                    Why
    4      ribbon 1 fiber 4  East tube 1 fiber 4   there's no cable named "East<U+200E>"
    5      ribbon 1 fiber 4  East  tube 1 fiber 4  there's no cable named "East "
    6      ribbon 1 fiber 4  Eats tube 1 fiber 4   there's no cable named "Eats"
    7      ribbon 1 fiber 4  East tube 2 fiber 4   there's no East tube 2 fiber 4
    8      ribbon 1 fiber 5  Eats tube 1 fiber 4   there's no ribbon 1 fiber 5
    """
}

test "so does an existing splice" {
  job = job_of([4], [4], [12], [], [mass_fused_to("East\n")])
  expect "{breakout.plan(job, _ => :dark)}".lines()[0]
    == `NO WORK: entry 1 of the existing splices is wrong: there's no cable named "East<U+000A>"`
}

// Spells a character as README.md says, without the package's way of writing a number.
fn spelling(letter: Char) -> Text {
  if letter is ' '..='~' { return "{letter}" }

  var digits: Text = "", left = Int(letter)
  while left > 0 or digits.size < 4 {
    digits.insert(0, "0123456789ABCDEF"[left % 16..left % 16 + 1])
    left /= 16
  }

  "<U+{digits}>"
}

test "any missing cable's name is printed with no character hidden" (letters: Text) {
  name = letters + each("", "\u{0}\u{1F} ~\u{7F}", "\"Ö\u{A0}\u{200B}", "\u{1F600}\u{10FFFF}")
  words = "there's no cable named \"{name.char_list().map(spelling).join("")}\""

  // It's named by a route, an existing single fusion or an existing mass fusion.
  wanted = route_to(name, 1)
  single = ExistingSplice { ..something_else((1, 1)), kind: :single(wanted) }
  var job = job_of(
    [4],
    [4],
    [12],
    [wanted],
    each<List<ExistingSplice>>([], [single], [mass_fused_to(name)]),
  )
  job.cables = Map.of_pairs([("{name} 2", job.cables["East"])])

  printed = "{breakout.plan(job, _ => :dark)}"
  expect printed.ends_with(" {words}\n\nSingle-fusion splices saved: 0")
  expect job.existing.is_empty() or printed.lines()[0].ends_with(": {words}")
}

test "a cable that the job has isn't called missing, even if it has no tubes" {
  sheet = breakout.plan(job_of([4], [], [12], straight(1, 1, 1)), _ => :dark)
  expect verdicts(sheet) == ["there's no East tube 1 fiber 1"]
}

test "the job's own name for a cable may be the one with a hidden character" {
  hidden = "East\u{200E}"
  var job = job_of([4], [4], [12], straight(1, 1, 2))
  job.cables = Map.of_pairs([(hidden, job.cables["East"])])
  job.routes[1].to.cable = hidden

  sheet = breakout.plan(job, _ => :dark)
  expect verdicts(sheet) == [`there's no cable named "East"`, "single 1.1"]
  expect marks(sheet) == ["break out"]
}

test "an entry's place is checked first, then its ribbon fiber, its cable and its tube fiber" {
  var stray = route((9, 1), (1, 1))
  stray.to.cable = "Eats"
  (entry, fault) = each(
    (
      ExistingSplice { ..something_else((1, 13)), kind: :single(stray) },
      "there's no tray 1 position 13",
    ),
    (
      ExistingSplice { ..something_else((1, 1)), kind: :single(stray) },
      "there's no ribbon 9 fiber 1",
    ),
    (mass_fused_to("Eats"), `there's no cable named "Eats"`),
    (mass_fused(1, 2, (1, 1)), "there's no East tube 2 fiber 1"),
  )

  expect "{breakout.plan(job_of([1], [1], [12], [], [entry]), _ => :dark)}".lines()[0]
    == "NO WORK: entry 1 of the existing splices is wrong: {fault}"
}
