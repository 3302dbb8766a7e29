// The status line in a muddy pool: first its countdown and warnings, then what it tells an olm with
// no steps left, and then its sentence about the stream.
import extra/term_ui as ui
import ./app { App, Outcome, screen_of, with_outcome }
import ./cave { Cave }
import ./fixtures {
  dig, foreseeable_death, joined_to_stream, keys_to_pool_41, last_months, never_due, olm_aged,
  solid_cave, tired_life,
}
import ./life { Life }
import ./news { Event }
import ./olm { Olm }
import ./reading { expect_status, journal_rows, status_line }
import ./view { play, render }
import ./words

// Returns this olm in a pool that settles after so many months, far from any shrimp.
fn life_in_mud(body: Olm, months: Int) -> Life {
  var cave = Cave { ..solid_cave(), month: body.age, pools: [body.at], stream: [] }
  cave.colonies = [if body.at == 0 { 1 } else { 0 }; 4]
  cave.mud[body.at] = body.age + months
  Life.new(cave, body)
}

test "in a muddy pool, the line warns of starving by the month that it settles" {
  // This olm would starve in 51 months.
  body = olm_aged(950, at: 0)
  state = with_outcome(App.new(1), each(Outcome.stepped, :waited(9), :refused(:solid_rock)))
  expect status_line(screen_of(state, life_in_mud(body, 50)))
    == "The pool settles in 4 years 2 months. It's cut off from the stream."
  expect status_line(screen_of(state, life_in_mud(body, 51)))
    == "The pool settles in 4 years 3 months. Without a meal, you'd starve first."
}

test "in a muddy pool, the line warns of a century that ends before the month that it settles" {
  (state, body) = (App.new(1), olm_aged(1150, at: 10))
  expect status_line(screen_of(state, life_in_mud(body, 50)))
    == "The pool settles in 4 years 2 months. It's cut off from the stream."
  expect status_line(screen_of(state, life_in_mud(body, 51)))
    == "The pool settles in 4 years 3 months. Your century will be over first."
}

test "if the century ends before a pool settles, the line names hunger too only if that's sooner" {
  state = App.new(1)
  hungry = tired_life(92 * 12, steps_left: 1).now.olm
  fed = tired_life(92 * 12, steps_left: 2).now.olm
  expect hungry.age + hungry.energy < 1200 < hungry.age + 83
  expect status_line(screen_of(state, life_in_mud(hungry, 83)))
    == "The pool settles in 6 years 11 months. You'll starve or end your century first."
  expect 1200 < fed.age + fed.energy < fed.age + 83
  expect status_line(screen_of(state, life_in_mud(fed, 83)))
    == "The pool settles in 6 years 11 months. Your century will be over first."
}

test "in cave 19, the olm is warned that it would starve before the pool settles, and does" {
  var state = App.new(19)
  hopeful = play(edit state, "lkl__lljllk_k_j_____kjk_j___lkkhfnpo______")
  expect_status(hopeful, "49y 7m", "The pool settles in 2 years 4 months.")
  warned = play(edit state, "_")
  expect_status(
    warned,
    "51y 4m",
    "The pool settles in 7 years. Without a meal, you'd starve first.",
  )
  expect hopeful.contains(" 3 steps left") and warned.contains(" 3 steps left")
  expect play(edit state, "___").contains("You starved at 57 years 11 months")
}

test "a time-lapse in a muddy pool doesn't tell of the stream" {
  var state = App.new(41), session = ui.Session.new((80, 24))
  _ = play(edit state, keys_to_pool_41)
  session.send_keys("y")
  expect_status(render(edit session, edit state).text(), "20y 10m", "You lie still…")
}

test "in a muddy pool, a lone olm with no steps left keeps its own countdown" {
  expect status_line(screen_of(App.new(1), life_in_mud(olm_aged(976, at: 0), each(1, 84))))
    == "You're too weak to swim, and will starve in 2 years 1 month."
}

test "in mud with no steps left, the line foretells a nest just if one comes, and always a death" {
  state = App.new(1)
  var seen = Set<Text>()
  for (age, mate_at) in [(1, 10), (1, 32), (96 * 12, 10), (96 * 12, 32)] {
    for body in last_months(tired_life(age, steps_left: 0, mate_at)) {
      dead = foreseeable_death(life_in_mud(body, 84)) else panic("it can't outlast that mud")
      (starves, left) = (dead.fate is some(:starved), words.span(dead.age - body.age))
      for months in 1..=26 {
        life = life_in_mud(body, months)
        var later = copy life
        while not later.is_over() { later.wait([], 26) }
        nests = later.now.olm.fate is some(:nested)
        settling = "The pool settles in {words.span(later.age() - body.age)}."
        expect status_line(screen_of(state, life)) == match (nests, starves) {
          (true, true) => "{settling} You'd starve in {left}."
          (true, false) => "{settling} Your century ends in {left}."
          (false, true) => "You're too weak to swim, and will starve in {left}."
          (false, false) => "Your century will be over in {left}."
        }

        seen.add("{nests} {starves}")
      }
    }
  }

  expect seen.size == 4
}

test "in cave 1638, a pair with no steps left is told that the pool settles before it'd starve" {
  var state = App.new(1638)
  weak = play(edit state, "lkllllk________l____l_jll_________klk_jh_k_")
  expect_status(weak, "76y 7m", "The pool settles in 8 months. You'd starve in 2 years 1 month.")
  expect journal_rows(weak)[2] == "76y You're too weak to swim until you eat."
  expect play(edit state, "_").contains("You nested at 77 years 3 months")
}

test "in cave 19, a pair with no steps left that can't outlast the mud is told that it will starve" {
  var state = App.new(19)
  weak = play(edit state, "lkl__lljllk_k_j_____kjk_j___lkkhfnpo_________")
  expect_status(weak, "55y 10m", "You're too weak to swim, and will starve in 2 years 1 month.")
  expect state.life.now.cave.mud[state.life.now.olm.at] == state.life.age() + 6 * 12 + 2
}

test "in cave 23, the line stops telling of the stream when the olm has no steps left" {
  var state = App.new(23)
  shown = play(edit state, "lk_____jlhlhkjl_____hkjkjlklll___kk___hkll____")
  expect_status(
    shown,
    "43y 10m",
    "The pool settles in 4 years 9 months. It's cut off from the stream.",
  )
  weak = play(edit state, "_")
  expect_status(weak, "48y 1m", "The pool settles in 6 months. You'd starve in 2 years 1 month.")
  expect weak.contains(" 0 steps left")
}

test "in any muddy pool, the whole countdown is followed by a warning, the truth or nothing" {
  state = App.new(1)
  var endings = Set<Text>()
  for seed in 0..12 {
    start = Cave.new(u64(seed))
    pool = start.pools[seed % 2]
    var life = Life.new(start, Olm.new(pool, mate_at: 54))
    while not life.is_over() and life.now.olm.steps_left() > 0 and life.age() < 90 * 12 {
      if life.now.cave.mud[pool] is some(settles) {
        months = settles - life.age()
        line = status_line(screen_of(state, life))
        countdown = "The pool settles in {words.span(months)}."
        if life.now.olm.energy <= months {
          expect line == "{countdown} Without a meal, you'd starve first."
        } else if line != countdown or life.now.cave.is_flooding {
          truth = if joined_to_stream(life.now.cave).has(pool) { "open to" } else { "cut off from" }
          expect line == "{countdown} It's {truth} the stream."
        }

        endings.add(line.trim_prefix(countdown))
      }

      life.wait([:flood, :passage], 6)
    }
  }

  expect endings.size == 4
}

test "a pool that's cut off one chamber away is no news, and ends no wait" {
  var cave = solid_cave()
  cave.pools = [31]
  cave.mud[31] = 84
  dig(edit cave, 31, :down, :open(never_due))
  dig(edit cave, 42, :down, :open(3))
  for from in 44..54 { dig(edit cave, from, :right, :stream) }
  var life = Life.new(cave, Olm.new(42, mate_at: 0))
  life.step(:up)
  state = App.new(1)
  expect status_line(screen_of(state, life))
    == "The pool settles in 6 years 11 months. It's open to the stream."

  journal = life.journal
  life.wait(Event.all, 4)
  expect life.age() == 5 and life.journal == journal
  expect status_line(screen_of(state, life))
    == "The pool settles in 6 years 7 months. It's cut off from the stream."
}

test "the longest line that tells of the stream fits" {
  expect status_line(screen_of(App.new(1), life_in_mud(olm_aged(0, at: 0), 83)))
    == "The pool settles in 6 years 11 months. It's cut off from the stream."
}

test "in cave 41, the pool is open to the stream until its only passage silts up" {
  var state = App.new(41)
  arrival = play(edit state, keys_to_pool_41)
  expect_status(
    arrival,
    "20y 10m",
    "The pool settles in 6 years 10 months. It's open to the stream.",
  )
  silted = play(edit state, "___")
  expect_status(
    silted,
    "32y 10m",
    "The pool settles in 3 years 3 months. It's cut off from the stream.",
  )
  expect play(edit state, "_").contains("You nested at 36 years 1 month")
}

test "in cave 5, an olm that's alone is told of a stream four passages away, until it leaves" {
  var state = App.new(5)
  shown = play(edit state, "lkll___ljlk_lhl__h____lk_k_k__h")
  expect_status(shown, "18y 4m", "The pool settles in 6 years 11 months. It's open to the stream.")
  expect state.life.now.olm.mate is not :following
  expect_status(play(edit state, "h"), "18y 5m", "Lead your mate to a clear pool. You could eat.")
}

test "in cave 39, a pool whose two open passages are dead ends is cut off" {
  var state = App.new(39)
  shown = play(edit state, "ljllllkllk__jhhk________h___l______lkkh_")
  expect_status(
    shown,
    "34y 3m",
    "The pool settles in 4 years 1 month. It's cut off from the stream.",
  )
}

test "in cave 31, a flood scours a way into a pool that was cut off" {
  var state = App.new(31)
  shown = play(edit state, "lkljlklklk_____jj___lll__hlh_hk_k____ljkh________k_________")
  expect_status(
    shown,
    "60y 7m",
    "The pool settles in 1 year 11 months. It's cut off from the stream.",
  )
  scoured = play(edit state, "_")
  expect_status(scoured, "61y 0m", "The pool settles in 7 years. It's open to the stream.")
}

test "in cave 24, the line doesn't give away a way to the stream that the olm can't know of" {
  var state = App.new(24)
  shown = play(edit state, "l{"m".repeat(47)}lhhhkll{"m".repeat(233)}lkk")
  expect joined_to_stream(state.life.now.cave).has(state.life.now.olm.at)
  expect_status(shown, "24y 3m", "The pool settles in 6 months.")
}
