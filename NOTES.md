# Notes

## Open questions about the spec
- Must a wait follow every step? Here a step takes a month, and that counts as the shortest wait, so
  the player may step again at once. Closed passages are what make the long waits necessary.
- Is "a few dozen steps" a count, or what the energy pays for? Here it's energy. A full olm has forty
  steps in it, time uses them up too, and meals give some back.
- Does a shrimp count as passing if the olm can't eat it? Here it doesn't: an olm that's full or
  still digesting takes no notice of shrimp, so a wait for one always ends in a meal.

## Rules that must always hold
1. Waiting a decade gives exactly the same cave as waiting the same time month by month.
2. A wait ends at the first thing that I chose, or the first danger that I could sense. It never
   runs past one, and it never stops for something that I couldn't sense.
3. My energy changes only through time, steps and meals, and lasts for only a few dozen steps.
4. Nothing kills me without a warning that I had the chance to act on.
5. I win when I'm in a safe pool with a mate, within one lifetime, and in no other way.
6. Every cave that I'm given can be won, and none can be won without years of waiting.
7. I'm blind: while I live, the screen shows only what I sense or remember.
