# Notes

## Open questions about the spec
None.

## Rules that must always hold
1. Waiting a decade gives exactly the same cave as waiting the same time month by month.
2. A wait ends at the first thing that I chose, or the first danger that I could sense. It never
   runs past one, and it never stops for something that I couldn't sense.
3. My energy changes only through time, steps and meals, and lasts for only a few dozen steps.
4. Nothing kills me without a warning. If one finds me lying still with three steps left, I can flee.
5. I win just when I'm alive in a clear pool with my mate, within one lifetime.
6. Every cave that I'm given can be won, and none can be won without years of waiting.
7. I'm blind: while I live, the screen shows only what I sense or remember.
8. A wait for a meal ends at my first meal, unless something else that I chose, a danger, its limit
   or the end of my life comes first.
9. What I choose, and which key I wait with, decide only how long I wait. Each cave stays the same,
   month for month.
10. Space, Enter, m, y and d never get me crushed, eaten or washed out, however often or fast I press
    them.
11. I learn of a pool's water only by smelling it. A wait for a pool never runs past a change that I
    can smell, or stops for one that I can't.
12. The mud is the same, month for month, whatever I do and however I wait.
13. The status line never calls a pool open to the stream when it's cut off, or cut off when it's
    open. That sentence never hides or shortens a warning or the countdown.

## Other rules
- A step takes a month, and is the shortest wait, so the player may step again at once.
- The steps are what the energy pays for. Time uses them up too, and meals give some back.
- A full olm has 1,001 energy. A month costs 1, a step 24 besides its month, and a meal gives 75. It
  starves at 0, and dies of old age at 100.
- The olm eats by itself, during any wait or step, if four years have passed since its last meal and
  the whole meal fits. A shrimp that it can't eat is on the screen only in the month that it passes.
- The journal calls the olm full just when the whole meal wouldn't fit, digesting or not. Otherwise it
  counts the months of digesting to the first in which the olm could eat, even if it won't live to.
- Any shrimp ends a wait for a shrimp, but only one that the olm eats ends a wait for a meal. A life
  starts with a flood, a new scent and a passage chosen, unless an earlier one's choices are kept.
- Shrimp pass about every 4 months at a colony, every 2 years one open passage from one, and every 8
  years in the stream. A flood brings one to a quarter of all chambers.
- The olm feels its own chamber and those one open passage away, and can tell when their cracks will
  open and their passages close. The map keeps counting those years after it has left.
- The years until a passage opens or closes are rounded up, so "open for 2 yr" may be 13 months.
- Scents cross three open passages, or in a flood six of anything but rock. A scent is new if the
  olm didn't already remember it in that chamber. Meeting the mate counts as one.
- "A passage changing" means one of those that lead out of the olm's own chamber.
- The stream never closes. Floods come three to nine years apart, and each clears about a third of
  the silt and flushes out the trout. One carries an olm in the stream three chambers for free, but
  kills an olm in the last three. A flood is heard in every chamber.
- Every pool starts clear. A flood muddies each pool that open passages, however many, join to the
  stream, once that month's scouring, opening and silting are done. It settles exactly seven years
  after the last flood that reached it, so a flood in that very month keeps it muddy.
- Mud harms nobody, and affects nothing but nesting. A pair in a muddy pool may leave, or nest in the
  month that it settles. Starving in that month loses, and nesting at exactly 100 wins.
- The olm knows when a pool will settle whenever it can smell that pool. Otherwise the map counts
  down from what it last smelled, perhaps wrongly. The map's years are rounded up.
- A chamber shows all that the olm knows to be in it. A pool has the lower of its two rows, and the olm,
  a threat, the mate and a colony take what's left in that order. One that gets no row is a mark, in
  the pool or else on the end of a tail. The stream's ripples show only if the lower row is free.
- In a muddy pool, with or without a mate, the status line counts down to its settling, unless the
  olm has no steps left. It warns if the olm would starve by then without a meal, or if its century
  would end earlier. It names both only if the olm would starve within its century.
- With no steps left, only a pair that would live to nest gets that countdown. It's followed by one to
  starvation, or to the century's end if that's sooner, and never by a sentence about the stream.
- With a step left, where that countdown has no warning, it's followed by "It's open to the stream."
  or "It's cut off from the stream.", if the olm can be sure which is true in that month. A change in
  that sentence isn't news, and ends no wait.
- In a flood's month the olm is always sure, by whether the pool is muddied. In any other, it goes by
  the walls that it has felt, and not by scents or older mud. It needs a way to the stream that must
  be open, or else every way must be shut. It has no sense for the current, as the owner has decided.
- The olm counts on a crack to open on time and stay open for six years, which is the least that any
  does, and on an open passage to close on time. It counts on silt only until the next flood.
- The journal tells when a pool that the olm can smell in that month is muddied, even again, or
  settles. It does so in a life's last month too, unless the olm is crushed, eaten or washed out.
  Just that news ends a wait for a pool. It isn't a new scent, and finding a pool muddy isn't news.
- The journal never calls a pool safe, since the line may still be in view after a flood. Two pools
  that lie the same way, and change in the same way at once, share one sentence.
- Rockfalls strike off the stream. A trout hunts in one chamber of the stream for a year. Neither
  comes to a pool, or harms a mate that's on its own. A trout that a flood will flush out before it
  can next strike is no danger, and isn't felt.
- These dangers end any wait: a newly felt rockfall or trout, newly felt rising water, being swept
  downstream, getting down to 10, 3 and 0 steps, and turning 80 and 95.
- While the olm's own chamber is under threat, Space, Enter, m, y and d pass no time, whatever is
  chosen, and even if the olm can't flee or would die of something else first. The screen says why,
  and offers w in their place, which waits one month. At any other time, w doesn't wait.
- The water rises for the four months before a flood. The olm feels that if it's in the stream, or
  one open passage from one of the stream's last three chambers. Anywhere else, even beside the rest
  of the stream, it's in no danger and waits through the rise. So it can step into a flood
  unwarned, and is then carried downstream, though not hurt.
- A weak olm isn't spared threats. A rockfall or a trout takes one step to flee and a washout up to
  three, and an olm with fewer left is warned, but dies.
- An olm that's under threat, or too weak to swim, is shown a countdown to whichever comes first: the
  threat, starvation or the end of its century. Under threat with no steps left, it's told that it's
  too weak to flee, whichever comes first, and isn't advised to move, or to wait for a shrimp when a
  step is refused. With a step left, it's advised to move even if it can't get clear.
- On reaching 0 steps, wherever the olm is, the journal says "You're too weak to swim until you eat."
- The olm refuses to step into a chamber that will be struck in that month. It may step into a
  threat that's due later, even one that it then can't flee.
- The mate wanders a step about every four years, or comes a step a year toward an olm that it can
  smell. They meet by sharing a chamber, once any flood has moved the olm, and it then follows for
  good, at no cost.
- A wait plays back as a time-lapse of two seconds at most. Any key but q skips it, and does nothing
  else. Keys with Ctrl or Alt, and arrows with Shift, don't count as keys, there or in the guide.
- If a month has more news than the journal has rows, its scents are the first to be left out, and
  its dangers the last. News of a pool's water goes in between, and the flood just before the dangers.
- A month that ended a wait keeps one sentence of the news that was chosen for that wait, if any fits
  beside its dangers and the life's end. That holds whatever is chosen later, and even if the flood
  has to go from before "It sweeps you downstream." `m` and `w` count as waits here, and a step doesn't.
- Older news scrolls off the journal a row at a time, so its top row may begin in mid-sentence.
- Every cave can be won by the age of 50, in spite of its mud. When a life ends, the whole cave is
  shown as it really is, with the age and steps of a route that would have won. It marks the threats
  that are still to strike, and so not a roof that has fallen, or a trout that won't strike again.
- What the player has chosen to wait for is kept for the next life.
- Nothing is saved, and q quits at once.
