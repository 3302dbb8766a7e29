# Notes

## Open questions about the spec
None.

## Rules that must always hold
1. The cave and its mud are the same, month for month, whatever I do and however I wait. What I choose,
   and which key I wait with, decide only how long I wait. So a decade is just 120 months.
2. A wait ends at the first thing that I chose, a meal or a change in a pool included, or the first
   danger that I could sense, unless its limit or the end of my life comes first. It never runs past
   one, and it never stops for something that I couldn't sense.
3. My energy changes only through time, steps and meals, and lasts for only a few dozen steps.
4. Nothing kills me without a warning. If one finds me lying still with three steps left, I can flee.
   Space, Enter, m, y and d never get me crushed, eaten or washed out, however often or fast I press them.
5. I win just when I'm alive in a clear pool with my mate, within one lifetime.
6. Every cave that I'm given can be won, and none can be won without years of waiting.
7. I'm blind: while I live, the screen shows only what I sense or remember. I learn of a pool's water
   only by smelling it.
8. The status line never calls a pool open to the stream when it's cut off, or cut off when it's open.
   That sentence never hides or shortens a warning or the countdown.

## Other rules

### Energy, steps and meals
- A full olm has 1,001 energy. A month costs 1, a step 24 besides the month that it takes, and a meal
  gives 75. The steps left are what the energy pays for, and the player may step again at once.
- The olm starves at 0, and dies of old age at 100. Starving in the month that its pool settles loses,
  and nesting at exactly 100 wins. A pair may leave a muddy pool.
- The olm eats by itself, during any wait or step, if four years have passed since its last meal and
  the whole meal fits.
- Shrimp pass about every 4 months at a colony, every 2 years one open passage from one, and every 8
  years in the stream. A flood brings one to a quarter of all chambers.

### Waits
- The first life starts with a flood, a new scent and a passage chosen. Each later one keeps the choices.
- Any shrimp ends a wait for a shrimp. "A passage changing" means one of those that lead out of the
  olm's own chamber.
- A scent is new if the olm didn't already remember it in that chamber. Meeting the mate counts as one,
  and a change in a pool's water doesn't. Finding a pool already muddy isn't a change in it.
- These dangers end any wait: a newly felt rockfall or trout, newly felt rising water, being swept
  downstream, getting down to 10, 3 and 0 steps, and turning 80 and 95.
- Under threat, the usual waits are refused whatever is chosen, even if the olm can't flee or would die
  of something else first. The screen says why, and offers w. At any other time, w doesn't wait.
- A wait plays back as a time-lapse of two seconds at most. Any key but q skips it, and does nothing else.

### Floods, threats and the mate
- The stream never closes. Floods come three to nine years apart, and each clears about a third of the
  silt and flushes out the trout. One carries an olm in the stream three chambers for free, but kills
  an olm in the last three. A flood in the very month that a pool would settle keeps it muddy.
- Rockfalls strike off the stream. A trout hunts in one chamber of the stream for a year. Neither harms
  a mate that's on its own. A trout that a flood will flush out before it can next strike is no danger,
  and isn't felt.
- A rockfall or a trout takes one step to flee, and a washout up to three. An olm with fewer left is
  warned, but dies. It may step into a threat that's due after it arrives, even one that it can't flee.
- The mate wanders a step about every four years, or comes a step a year toward an olm that it can
  smell. Once it follows, it costs nothing.

### Senses
- The olm feels its own chamber and those one open passage away, and can tell when their cracks will
  open and their passages close.
- Scents cross three open passages, or in a flood six of anything but rock. The olm knows when a pool
  will settle whenever it can smell that pool. It has no sense for the current.
- A flood is heard in every chamber. The water rises for the four months before it, and the olm feels
  that if it's in the stream, or one open passage from one of the stream's last three chambers. Anywhere
  else, it waits through the rise. So it can step into a flood unwarned, and be carried off unhurt.
- The olm counts on a crack to open on time and stay open for six years, which is the least that any
  does, and on an open passage to close on time. It's sure of silt only until the next flood.

### The map
- The map keeps counting down the years of a crack, a passage or a pool after the olm has left, and
  keeps drawing silt as silt. Years are rounded up, there and in the ways out, so "open for 2 yr" may be
  13 months.
- A chamber shows all that the olm knows to be in it. A pool has the lower of its two rows, and the olm,
  a threat, the mate and a colony take what's left in that order. One that gets no row is a mark, in
  the pool or else on the end of a tail. The stream's ripples show only if the lower row is free.
- When a life ends, the whole cave is shown as it really is, with the age and steps of a route that
  would have won. It marks only the threats that are still to strike.

### The status line
Outside a time-lapse, the first of these that applies decides the line.
1. Under threat, it counts down to whichever comes first: the threat, starvation or the century's end.
   With no steps left, it adds that the olm is too weak to flee. With a step left, it advises a move if
   the threat comes first, even if the olm can't get clear.
2. With no steps left, it counts down to starvation, or to the century's end if that's sooner. Only a
   pair that would live to nest gets its pool's countdown too, before that one.
3. In a muddy pool, with or without a mate, it counts down to the settling. It warns if the olm would
   starve by then without a meal, or if its century would end earlier, and names both only if the olm
   would starve within its century. With no warning, it tells of the stream if the olm can be sure.
4. In the stream as the water rises, it counts down to the flood.
5. Otherwise it gives the goal, after the length of any wait that has just ended.

In a flood's month, the olm is always sure about the stream, by whether the pool is muddied. In any
other, it goes by the walls that it has felt, and not by scents or older mud. It needs a way to the
stream that must be open, or else every way must be shut. A change in that sentence ends no wait.

### The journal
- An uneaten shrimp is shown only in the month that it passes. The months of digesting run to the first
  in which the olm could eat, even if it won't live to.
- On reaching 0 steps, wherever the olm is, the journal says "You're too weak to swim until you eat."
- It never calls a pool safe, since the line may still be in view after a flood. Two pools that lie the
  same way, and change in the same way at once, share one sentence.
- A month with more news than the journal has rows leaves out its scents first, then its other news,
  then the flood, then one sentence of the chosen news that ended a wait, and last its dangers and the
  life's end. That one sentence is kept if any fits beside the dangers, whatever is chosen later. `m`
  and `w` count as waits here, and a step doesn't.
- Older news scrolls off a row at a time, so the top row may begin in mid-sentence.

### Keys
- A step that's refused at 0 steps says "Wait for a shrimp.", even to a pair that's about to nest,
  unless the olm is under threat.
- Keys with Ctrl or Alt, and arrows with Shift, don't count as keys, even in a time-lapse or the guide.
- Nothing is saved, and q quits at once.
