# Forty Steps a Century

A terminal game. You're an olm, a blind cave salamander that may live a hundred years but has energy
for only forty steps. Choose what to wait for while cracks dissolve open, silt closes passages and
shrimp colonies drift. Find a mate, and lead it to a clear pool.

A flood muddies every pool that open passages join to the stream, and the pair won't nest there until
it settles, seven years after the last flood that reached it. Mud does no harm, but you have to stay
fed while you wait. The map shows a clear pool as `╰───╯`, and one with four years to settle as
`╰░4░╯`. You learn of a pool's water only by smelling it, so the map may be out of date.

In a muddy pool, the status line counts down to its settling. Unless it has a warning to give, it adds
"It's open to the stream." if open passages, however many, join the pool to the stream, or "It's cut
off from the stream." if they don't. That speaks of the passages as they stand in that month, and is no
forecast. A crack may yet open, or a flood may scour silt away and muddy a pool that was cut off. The
olm is blind, so it goes by the walls that it has felt, or by the mud in a flood's month. If the answer
depends on a passage that it has never felt, or can no longer be sure of, the line says neither.

With no steps left, the line counts down to your death instead. But if your mate is with you, and you'd
live to nest, it gives both: "The pool settles in 8 months. You'd starve in 2 years 1 month."

A crack that opens while you're away is drawn as open for six years, which is the least that any
passage lasts. From then until you feel it again, it's drawn as `. ? .`, or `.?` in a side wall: it may
still be open, or may have silted up.

In a crowded chamber, `&` alone is the mate and `§` a colony. So `╰§4░╯` is a muddy pool with a colony,
and `&~~{@` is you with your mate.

    stet build
    tmp/main              # a random cave
    tmp/main --cave 12    # one of caves 1 to 9999, the same each time

It needs a terminal of 80 by 24 or more. The first screen explains the map's symbols.

| Key | What it does |
|-|-|
| arrows, or `h` `j` `k` `l` | Take a step |
| `f` `s` `n` `p` | Choose whether to wait for a flood, a shrimp, a new scent or a passage changing |
| `e` | Choose whether to wait for a meal, which passes over any shrimp that the olm can't eat |
| `o` | Choose whether to wait for a pool: for one that the olm can smell to be muddied, even again, or to settle |
| Space or Enter | Wait until something chosen happens, or there's danger |
| `m` `y` `d` | The same, for a month, a year or a decade at most |
| `w` | Stay one month in a chamber that's under threat, where the other waits are refused. It can be fatal |
| `r` `c` | Once the life is over, play this cave again, or the next one |
| `?` `q` | Show the guide, or quit |

## What's proved
The proofs don't rule out a crash or a hang. They begin once a key has been read, and end before the
screen is sent to the terminal.

**Waiting**
- A wait leaves the cave, the olm and its memory exactly as the same time does month by month. A step
  leaves the cave as a month's wait would.
- A wait ends in the first month that has a chosen event, a sensed danger or the end of the life, or
  else at its limit. src/reasons.stet says what counts as each of those.
- A wait for a meal never runs past one, and an uneaten shrimp ends it only if shrimp are chosen too.
- A wait for a pool never runs past a muddying or a settling that the olm can smell, and never stops
  for one that it can't.
- `m`, `y` and `d` wait for just what's chosen, for 1, 12 and 120 months at most. Space and Enter wait
  with no limit, if anything is chosen. While the olm's own chamber is under threat, those five pass
  no time, and `w` waits one month.
- Only the keys for steps and waits change a life that's going on. Nothing changes it while the guide
  or a time-lapse is showing.

**Energy and steps**
- Energy is always the starting amount, less the months and steps, plus the meals. The olm eats just
  when a shrimp passes and it's able to, and no olm takes more than 72 steps.
- An arrow or its letter takes just one step, in its own direction, unless that's refused.
- A step goes through an open passage, and never kills the olm, though its century may end during one.
- A step that's refused changes nothing. An open way is refused only for lack of energy, or for a
  threat there that's due by the time the olm would arrive.

**Warnings**
- No key but `w` gets the olm crushed, eaten or washed out, however often or fast it's pressed.
- A threat that comes upon an olm lying still gives it four months. Until a rockfall or a trout
  strikes, an open passage leads from it to a chamber that nothing threatens. The olm may lack the
  energy to take it. That three steps are enough to flee any of them, even a washout, is only tested.
- No threat is a false alarm: it stays until it's due, and then strikes that chamber. That a strike
  kills an olm there is only tested.
- A wait can end in a rockfall, a trout or a washout only if that chamber was already under threat
  when it began, in starvation only if the olm was already too weak to step, and in old age only if
  it was already 95. That the screen shows each warning is only tested.
- Outside a time-lapse, the status line of an olm with no steps left, and under no threat, gives the
  time until it would starve or its century end, whichever is sooner, even if it's about to nest. The
  words around that, and the pool's countdown beside it, are only tested.

**Mud**
- Every pool starts clear. A flood muddies just the pools that open passages, however many, join to
  the stream at the end of that month.
- A pool settles exactly seven years after the last flood that reached it, whatever the olm does.
- The status line never calls a muddy pool open to the stream when it's cut off, or cut off when it's
  open. When that sentence appears, and that it fits, are only tested.
- That sentence never shortens the countdown, or replaces its warning that the olm won't live to see
  the pool settle. Two things there are only tested: that the line is worked out from the real age,
  energy and mud, and what an olm with no steps left is told instead.

**Winning**
- A life is won just when a month ends with the olm alive in a clear pool, and a mate following.
  Nothing ever threatens a pool, muddy or clear.
- The olm hatches without a mate. The mate crosses at most one open passage a month. It begins to
  follow just when the two share a chamber, once any flood has moved the olm, and follows for good.

**Blindness**
- Each month, the olm's memory gets the truth about the walls and threats that it can feel and the
  scents and mud in range, and learns nothing of the rest, except that a mate it has found is nowhere
  else. It also keeps when it felt each wall, and when it last heard a flood.
- Its journal records only what it sensed. That includes every change in a pool that it can smell,
  unless it's killed in that month. The screen may not have room for all of a month's news.
- The journal puts an uneaten shrimp down to fullness just when the whole meal wouldn't fit, and else
  to digesting, with the months that are really left of it. Putting that into words is only tested.
- While it lives, a way that the map takes to be open really is. How each wall is then drawn, and when
  a crack gets its `?`, are only tested.
- While it lives, the playing screen depends only on that memory and journal, the olm's own body,
  whether a mate follows, whether there's a flood, when the water that it feels rising will flood,
  the cave's number, the screen's height, the player's choices, when each wait ended and what it was
  for, and what came of the last key.

## What's only tested
- How a cave is laid out, how often floods, hazards and shrimp come, how colonies shift, how far a
  flood carries the olm, and which way the mate chooses to go.
- That mud affects nothing but nesting.
- That each cave can be won by the age of 50, and that no route reaches a pool by the age of 15. The
  program checks both each time that it deals a cave. The tests check some caves again by other
  means, and slow/every_cave.stet checks all 9,999.
- That the screen shows what the olm knows correctly, including every danger and countdown, a pool's
  mud and the warnings there, all that's in a crowded chamber, what a crowded journal leaves out and
  that it keeps what ended a wait, why a step or a wait was refused, and that an olm with no steps
  left is too weak to flee.
- Which letter chooses which event, and the terminal itself.
