# Reviews

## 2027-01-08, of commit b9cb6ac
**No bug found.**

### What I tried
- One whole life in each of caves 1 to 2,000, by a player that heads for the mate and a pool and
  also presses keys at random. A separate script compared the 115,038 screens with the real cave:
  the header, the ways out, the countdowns, the stream's sentence, the threats, scents and mud on the
  map, and the journal. Every ending came up. Nothing crashed, no danger was left off the screen, only
  `w` got the olm killed, and the stream's sentence was never wrong.
- The built program on a terminal: the ticket's six cases, held keys, pasted text, keys with Ctrl,
  Alt and Shift, sizes from 1 by 1 to 400 by 150, shrinking it during a time-lapse, `r`, `c` after
  cave 9999, Ctrl-C, bad arguments and no terminal.

### For the owner to decide
These follow NOTES.md or look deliberate, but could hurt a player. Each was seen in the built program.
Start the cave and close the guide. `_` is Space, and each time-lapse plays out before the next key.

1. **A pair that's about to win is told that it will starve.** Cave 1638,
   `lkllllk________l____l_jll_________klk_jh_k_`. They're in a muddy pool with 0 steps left. The line
   says "You're too weak to swim, and will starve in 2 years 1 month.", and the journal "Only a shrimp
   can save you." One more `_` wins, 8 months later, with no meal. Only the map's `1` hints at that, so
   a player may give up. It came up in 24 of the 933 lives that were won. Should the line count down to
   the settling when that comes first?
2. **The stream's sentence is often missing,** which is NOTES.md's open question. Cave 1377,
   `kkklj_kl_____l`, a month after the flood that muddied the pool: "The pool settles in 6 years 11
   months.", and no more. That was 1,681 of the 4,902 screens on which the ticket asks for the sentence.
3. **A starving olm is called full.** Cave 1117, `llllklllll__hhoohhhlhhh_k______kjjllll__hhlh`. With 9
   months to live, one paragraph says both "A shrimp passes, but you're full." and "Only a shrimp can
   save you." It's still digesting, and nothing says when it can eat again.
4. **One step can be fatal, with energy to spare.** Cave 996, `ljllllllllkl_h`, and then `l`, which
   goes downstream against the line's advice. It isn't refused, and the olm, with 25 steps left, can
   no longer outswim the flood. The line still says "Go upstream or aside!", and a step at a crack says
   "Wait, and the water will widen it."
5. **The journal can leave out the news that ended a wait.** Cave 1090,
   `ljlkkljllfk________h__p____________`, at 80 by 24. Only a new scent is chosen, and the wait ends at
   two, but the journal tells only of a flood, mud and silt. A crowded month can also lose a meal or a
   pool's muddying.
6. **The map hides a colony that shares a chamber with two other things,** such as the olm and a pool,
   or the olm and its mate. Cave 1921, `lnklk__p_lk`: the olm's muddy pool holds a colony, which bears
   on whether to stay, and the screen doesn't show it. NOTES.md doesn't give this rule.

## 2027-01-08, a second review, of commit c5c5ae5
**No bug found.** I looked where the review above didn't, and its six points still stand.

### What I tried
- One whole life in each of 250 caves from 2280 to 9999, at heights of 24 to 60. A separate script,
  with a memory of its own, checked 38,420 screens, half of them frames of time-lapses. Every wall on
  the map was as the olm would remember it, and every frame showed the cave as waiting month by month
  does. The stream's sentence showed just when NOTES.md says that the olm can be sure. The last
  screens showed the real cave, but for point 2 below and point 6 above.
- A century of each of caves 5001 to 5500. All 100,214 new threats could be fled, a washout in three
  steps and the others in one. Floods, scouring and shrimp came as often as NOTES.md says.
- slow/every_cave.stet, which won all 9,999 caves.
- The built program on a terminal: Ctrl-Z and `fg`, and SIGTERM, SIGHUP, SIGINT and SIGQUIT, each also
  during a time-lapse. Also closing the terminal, redirected input or output, 16 colors and none,
  function keys, capitals, and an arrow's bytes arriving apart. The time-lapses that I timed took under
  two seconds, even at 400 by 150, and an idle game used no processor time.

### For the owner to decide
These look deliberate, and NOTES.md doesn't give them. Keys are written as above.

1. **A crack that opens after the olm has left is drawn as open for good.** Cave 131, `_l__l`. At 12y
   5m the way down from the hatching chamber is drawn `▌   ▐`, like a passage with over nine years left,
   but it has silted up. Such a passage lasts 6 to 30 years, and the stream's sentence stops trusting it
   after six, but the map never does. So a player may spend steps on a way that's shut. About two in
   five of my playing screens had one. Should the map mark a wall that the olm is no longer sure of?
2. **A threat hides the mate.** Cave 509, `___wl_l_h___l__`. The washout's mark replaces the following
   mate, and the warning replaces "Lead your mate to a clear pool", so nothing on the screen shows
   that the mate is still there. The last screen, which says "This is the whole cave", can lose the
   mate in the same way, and never shows the pool that the pair nested in.
3. **The journal's top row may begin in mid-sentence, with no year.** Cave 131, `_l__l`, at 80 by 24:
   "above and to the left. You smell a shrimp colony above and to the right." It's only older news
   scrolling off, but it was on about one screen in seven.
