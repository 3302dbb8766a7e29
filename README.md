# Forty Steps a Century

A terminal game. You're an olm, a blind cave salamander that may live a hundred years but has energy
for only forty steps. Choose what to wait for while cracks dissolve open, silt closes passages and
shrimp colonies drift. Find a mate, and lead it to a safe pool.

    stet build
    tmp/main              # a random cave
    tmp/main --cave 12    # one of caves 1 to 9999, the same each time

It needs a terminal of 80 by 24 or more. The first screen explains the map's symbols.

| Key | What it does |
|-|-|
| arrows, or `h` `j` `k` `l` | Take a step |
| `f` `s` `n` `p` | Choose whether to wait for a flood, a shrimp, a new scent or a passage changing |
| Space or Enter | Wait until something chosen happens, or there's danger |
| `m` `y` `d` | The same, for a month, a year or a decade at most |
| `r` `c` | Once the life is over, play this cave again, or the next one |
| `?` `q` | Show the guide, or quit |

## What's proved
- A wait leaves the cave, the olm and its memory exactly as the same time does month by month.
- A wait ends in the first month that has a reason to end it, or else at its limit. Which things
  count as a chosen event or a sensed danger is only tested.
- Energy is always the starting amount, less the months and steps, plus the meals. Each meal is a
  shrimp that passed, and no olm takes more than 72 steps.
- A step goes through an open passage, and never kills the olm, though it may use its last month.
  One that's refused changes nothing, and an open, unthreatened way is refused only for lack of
  energy.
- Every new threat comes four months before it strikes. A wait can end in a rockfall, a trout or a
  washout only if that chamber was already under threat when it began, and in starvation only if the
  olm was already too weak to step.
- A month ends in a win just when the olm has survived it, and is in a pool with a mate following.
  How the mate comes to follow is only tested.

## What's only tested
- How the cave changes, what the olm senses, and that every threat leaves a way out.
- That each cave can be won, and not before the age of 15. The program looks for a winning route
  each time that it deals a cave, and slow/every_cave.stet plays that route in all 9,999.
- The screen and the keys, including that the screen shows nothing that the olm couldn't sense.
