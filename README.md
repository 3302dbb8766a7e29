# Forty Steps a Century

This is a game about patience, for the terminal. You're an olm, a blind cave salamander that may live
a hundred years but has energy for only forty steps. You choose what to wait for, while cracks dissolve
open, silt closes passages and shrimp colonies drift. You win by finding a mate and leading it to a
clear pool.

## Building and starting
You need Stet, and a terminal of 80 by 24 or more.

    stet build
    tmp/main              # a random cave
    tmp/main --cave 12    # one of caves 1 to 9999, the same each time

The game opens with a guide to the map's symbols. Any key but `q` closes it.

## A first wait
Run `tmp/main --cave 3`, and press Space to close the guide. Press Space again to wait. Three years go
by, until the olm feels a danger:

```text
Age 3y 0m    ●●●●●●●●●●●●●●●●●●●●●●●●●●●●●●●●●●●●●●·· 38 steps left      Cave 3

    ·      ·      ·      ·      ·      ·      ·      ·      ·      ·      ·


    ·      ·      ·      ·      ·      ·      ·      ·      ·      ·      ·

██▒▒16▒██
██▘   ▝▒▒  ·      ·      ·      ·      ·      ·      ·      ·      ·      ·
██▖   ▗30
██▌   ▐██▒▒23▒██
██~~~{@▀▀▘   ▝▀▀  ·      ·      ·      ·      ·      ·      ·      ·      ·
██!<><!▄▄▖≈ ≈▗▄▄
██▌   ▐██▒▒▒2▒██
██▘   ▝▒▒  ·      ·      ·      ·      ·      ·      ·      ·      ·      ·
██▖   ▗▒3
█████████
↑ open for 14 yr    → the stream        ↓ open for 24 yr    ← rock
A trout will find you here in 4 months. Move!
  3y A trout is on the prowl here.


Wait for: f[x] flood s[ ] shrimp n[x] new scent p[x] passage e[ ] meal o[ ] pool
←↑↓→ step  w stay a month anyway  ? help  q quit
```

You are `~~~{@`, and the map shows only what you've felt or smelled. Below it are your four ways out,
the status line, and the journal of what you've noticed. Press `l` to swim to the right, away from the
trout. You're then 3y 1m old with 37 steps left, and the status line says "Find a mate, and a clear
pool."

## How to play
| Key | What it does |
|-|-|
| arrows, or `h` `j` `k` `l` | Take a step |
| `f` `s` `n` `p` | Choose whether to wait for a flood, a shrimp, a new scent or a passage changing |
| `e` | Choose whether to wait for a meal, which passes over any shrimp that the olm can't eat |
| `o` | Choose whether to wait for a pool: for one that the olm can smell to be muddied, even again, or to settle |
| Space or Enter | Wait until something chosen happens, or there's danger |
| `m` `y` `d` | The same, for a month, a year or a decade at most |
| `w` | Stay one month in a chamber that's under threat, where the other waits are refused. It can be fatal |
| `r` `c` | Once the life is over, play this cave again, or the next one |
| `?` `q` | Show the guide, or quit |

**Energy.** Lying still uses up a step about every two years, and a meal of one shrimp gives back three.
With no steps left, the status line counts down to your death.

**Mud.** A flood muddies every pool that open passages join to the stream, and the pool settles seven
years after the last flood that reached it. Mud does no harm, but you can't nest in it, so you have to
stay fed while you wait. The map shows a clear pool as `╰───╯`, and one with four years to settle as
`╰░4░╯`. You learn of a pool's water only by smelling it, so the map may be out of date.

In a muddy pool, the status line counts down to its settling. It may add "It's open to the stream." or
"It's cut off from the stream." That's how the passages stand in that month, and it isn't a forecast,
since a crack may yet open or a flood may scour silt away.

**Rare marks.** A crack that opens while you're away is drawn as open for six years. From then until
you feel it again, it's drawn as `. ? .`, or `.?` in a side wall, because it may have silted up. In a
crowded chamber, `&` alone is the mate and `§` is a colony. So `╰§4░╯` is a muddy pool with a colony,
and `&~~{@` is you with your mate.

NOTES.md has the finer rules, and AGENTS.md says where things are in the code.

## What's proved
`stet prove` shows that these hold in every cave, whatever is pressed. The proofs begin once a key has
been read, and end before the screen is sent to the terminal. They don't rule out a crash or a hang.

**Waiting**
- A wait leaves the cave, the olm and its memory exactly as the same time does month by month. A step
  leaves the cave as a month's wait would.
- A wait ends in the first month that has a chosen event, a sensed danger or the end of the life, or
  else at its limit. src/reasons.stet says what counts as each of those.
- A wait for a meal never runs past one, and an uneaten shrimp ends it only if shrimp are chosen too.
- A wait for a pool never runs past a muddying or a settling that the olm can smell, and never stops
  for one that it can't.
- `m`, `y` and `d` wait for just what's chosen, for 1, 12 and 120 months at most. Space and Enter wait
  with no limit, if anything is chosen. While the olm's own chamber is under threat, those five pass
  no time, and `w` waits one month.
- Only the keys for steps and waits change a life that's going on. Nothing changes it while the guide
  or a time-lapse is showing.

**Energy and steps**
- Energy is always the starting amount, less the months and steps, plus the meals. The olm eats just
  when a shrimp passes and it's able to, and no olm takes more than 72 steps.
- An arrow or its letter either takes one step in its own direction, or is refused and leaves the
  life as it was.
- A step goes through an open passage, and the olm is never killed or starved during one.
- An open way is refused only for lack of energy, or for a threat there that's due by the time the olm
  would arrive.

**Warnings**
- No key but `w` gets the olm crushed, eaten or washed out, however often or fast it's pressed.
- A threat that comes upon an olm lying still gives it four months. Until a rockfall or a trout
  strikes, an open passage leads from it to a chamber that nothing threatens.
- No threat is a false alarm. It stays until it's due, and then strikes that chamber.
- A wait can end in a rockfall, a trout or a washout only if that chamber was already under threat
  when it began. It can end in starvation only if the olm was already too weak to step, and in old age
  only if it was already 95.
- When an olm has no steps left and isn't under threat, the status line gives the time until it would
  starve or its century end, whichever is sooner, once any time-lapse has played.

**Mud**
- Every pool starts clear. A flood muddies just the pools that open passages, however many, join to
  the stream at the end of that month.
- A pool settles exactly seven years after the last flood that reached it, whatever the olm does.
- The status line never calls a muddy pool open to the stream when it's cut off, or cut off when it's
  open.
- The code that adds that sentence to a pool's countdown always keeps the countdown whole. If the olm
  that it's given wouldn't live to nest without a meal, it adds a warning instead.

**Winning**
- A life is won just when a month ends with the olm alive in a clear pool, and a mate following.
  Nothing ever threatens a pool, muddy or clear.
- The olm hatches without a mate. The mate crosses at most one open passage a month. It begins to
  follow just when the two share a chamber, once any flood has moved the olm, and follows for good.

**Blindness**
- Each month, the olm's memory gets the truth about the walls and threats that it can feel, and about
  the scents and mud in range. It also keeps when it felt each wall and last heard a flood, and forgets
  the mate's old scent once it has found the mate. It learns nothing else.
- The journal records only what the olm sensed. In any month that doesn't crush, eat or wash out the
  olm, it records every change in a pool that the olm can smell.
- The journal records an uneaten shrimp as due to fullness just when the whole meal wouldn't fit, and
  else as due to digesting, with the months that are really left of it.
- While the olm lives, a way that the map takes to be open really is.
- While the olm lives, the playing screen depends on nothing that it can't know. It depends only on its
  memory, journal and body, whether a mate follows, whether there's a flood, and when the water that it
  feels rising will flood. Beyond the olm, it depends on the cave's number, the screen's height,
  what the player has chosen, when each wait ended and what it was for, and what came of the last keys.

## What's only tested
`stet test --scripts` checks these on examples, and on many lives that are played at random.

**The cave**
- The tests check how a cave is laid out, how often floods, hazards and shrimp come, how colonies
  shift, how far a flood carries the olm, and which way the mate chooses to go.
- They check that a strike kills an olm in that chamber, that three steps are enough to flee any
  threat that finds an olm lying still, and that mud affects nothing but nesting.
- Each time that it deals a cave, the program checks that it can be won by the age of 50, and that no
  route reaches a pool by 15. The tests check some caves again by other means, and
  `stet run slow/every_cave.stet` checks all 9,999 in a few minutes.

**The screen**
- All wording and color is only tested, including how a number of months is written, and why a step or
  a wait was refused.
- On the status line, the tests check each threat's warning and countdown, and all else that an olm
  with no steps left is told. They check that a pool's countdown is worked out from the real mud and
  the real olm, when the sentence about the stream appears, and that the line fits.
- In the journal, they check that every danger is shown, what's left out of a month that has too much
  news, and that what ended a wait is kept.
- On the map, they check how each wall and pool is drawn, when a crack gets its `?`, and that a crowded
  chamber shows all that's in it.
- They also check which letter chooses which event, the last screen of a life, and the terminal itself.
