# Reviews

## 2027-01-09, at 11a6af9

I found one small bug, and no wrong landing, score, weight or habit.

### What I tried

All of it was on the released page in Chromium, unless it says otherwise.

- Played 22 rounds from the screen, at every level, plain and drills, and then removed them in a
  random order while a second tab watched. Every miss, total, weight, margin, row and habit matched
  sums of my own.
- Removing: double clicks and taps on either answer, a held Enter, the second of three pages, tied
  rows, Back to a cached page, and a round that lands, or finishes in another tab, while the
  question is open.
- Storage that's full, blocked or cut short, tabs on the builds from before drills and before
  removing, odd links, and drags off the map.
- A logbook of 60 rounds on 23 screens, none of which scrolled sideways.
- Outside the page, 60,000 Ace drills for the slowest to deal, and simulated players for the margins.

### Bugs

1. **The page promises a way back to a round, and the logbook has none.**
   - *Input:* the logbook has Pilot sky 21, but its flags have been lost, as when "balloon.round" is
     deleted or damaged. Open `?level=pilot&sky=21`, and launch two flights. Press "New round", which
     says "You can go on with it from the logbook". Pick "Student", and open the logbook.
   - *Right answer:* a button for "Pilot, sky 21: 2 of 6 flown", since the page has just promised
     one. Or else no such promise.
   - *What it did:* there's only the old finish's row, and nothing leads back. The same happens if
     that row had been removed. The two flags are still saved, and the link resumes at flight 3.

### Gaps for the owner to decide

1. **A damaged save starts afresh without a word.** With one flag at x = 8001, five logged rounds
   stayed in the table, but her habits said "There are none yet", and the round in play was gone.
   With the logbook cut short, her finished rounds showed as left at "6 of 6 flown". With the list of
   removed rounds cut short, a removed round counted again. Should she be told?
2. **Removing a friend's round doesn't give her that sky back.** Its link opens the friend's debrief
   for good, and so does the plain address until she plays another round. So if a friend tries a
   challenge in her browser first, she can never fly it there.
3. **A removal can be lost.** With the storage full, the row goes and a notice shows, but other tabs
   keep the round, and a reload brings it back. Of two removals timed to the same millisecond in two
   tabs, one was lost, ten times in ten.
4. **A round can be logged before its last balloon lands.** If a second tab is open on the same round,
   it's logged at the sixth launch. The first tab's logbook then showed 109 points, while its total
   was 79 and the balloon was in the air. The flag is fixed by then, so this only spoils the ending.
5. **A strong habit's margin holds less often than the page says.** For a simulated player who gives
   the puffs 200%, with 1,200 m of scatter, 7% to 8% of the margins over five rounds missed her
   weight, and not 1 in 40. At 600 m or less, they held as promised.
6. **Habits can take longer than README.md's half second.** Ten ordinary Ace drills took a quarter of
   a second, but the ten slowest of 60,000 took 2.2 s. No player is likely to meet those together.

### What's called proved

In a copy, I made these seven slips at once, and `stet prove` still passed. I didn't run the tests
on them. README.md now calls each of these jobs only tested.

- The fit takes the map to end 2,000 m short of its east edge, so good flags count as at the edge.
- A drill is dealt as its plain sky.
- A miss is measured from its east-west part alone.
- Every percent and margin is a tenth of what it should be.
- The verdict "too little" is worded "too much".
- One yes removes every round.
- The page's habits count removed rounds.

## 2027-01-09, at 122fd18

A second review, of what the one above didn't try. I found one bug, in how often the debrief is sure
of itself. I didn't check README.md's "Proved" again.

### What I tried

All of it was on the released page in Chromium, unless it says otherwise.

- Players whose errors aren't an even scatter: misjudged speeds, misjudged headings, and one wild
  flag in a round. I simulated them outside the page, and then read 3,000 debriefs on it.
- Three tabs that played, reloaded, followed links and removed rounds at random, for 1,800 steps. No
  saved flag or entry changed, and no Ace saw clouds with a plan. Nor did she by Back, or in a tab
  that had been frozen.
- Saves made by the first release, a rollback, and a browser that was quit or killed.
- Planting when pinched in, after turning the phone, and with a launch or a dialog in mid-drag.
  Double taps on "See the debrief", and starting and resuming rounds by the keys.
- Forty window sizes, large text, high contrast, five locales and time zones, and a CPU slowed
  twenty times, at which the clouds still kept their speed.
- Sorting by every column, and a logbook of 8,000 rounds, which opened in 0.7 s.
- Outside the page, three million steady habits with flags that stop at the edge, and the signs for
  600,000 flags near their balloons. Nothing panicked.

### Bugs

1. **A player with no habit is told flatly of one in about one round in seven, if her errors are
   mostly of speed.**
   - *Input:* she weighs every layer truly on average. In each flight, she misjudges each layer's
     speed afresh by 20% and its heading by 5°, and her flag then slips 100 m on each axis. Those are
     standard deviations of normal errors, with no bias. Her flags miss by some 660 m, so they're far
     from random. She flies plain Pilot skies 1 to 1,000, and the same Ace skies.
   - *Right answer:* a flat "too much" or "too little" in at most one round in ten. README.md gives
     that rule, and its only exception is for flags that scatter by 1,800 m or more. The debrief also
     tells her that "all the whiskers hold together at least nine times in ten".
   - *What it did:* it gave a flat verdict in 144 of the Pilot's debriefs, and 136 of the Ace's. A
     Pilot who missed by as much, with an even scatter, got 75. One of the 144 was sky 13, with flags
     at (5972, 5368), (2365, 2931), (5887, 5566), (6780, 3176), (3983, 1469) and (6176, 1913). It
     says "You gave the scales too much weight", at 125% ± 23.
   - *How far it goes:* over 10,000 such rounds outside the page, it was 16% for a Pilot, 14% for an
     Ace, and 10% to 11% for a Student or a drill of the puffs. Habits over five rounds kept the
     rule, at under 8%. With headings as shaky as speeds, a round was at 10.2% or less.

### Gaps for the owner to decide

1. **A browser that crashes can lose a finished round, without a word.** I flew Pilot sky 21 in half
   a minute, and killed a newly started Chromium 19 s after the debrief. It came back at flight 3 with
   an empty logbook, so she could fly again four flights whose landings she'd seen. A clean quit lost
   nothing, and nor did a kill after a round of two minutes. The delay is the browser's, but README.md
   says that "Neither" lists the ways to lose a save, and this isn't there.
2. **Rolling the site back to before drills spoils them for good.** This is how I reproduced
   README.md's limit about an old tab. I served a development build of 8d55829, finished a round on
   it, and served today's page again. Her finished drill had become a plain row that no longer counted
   toward her habits. An unfinished one had become its plain sky, and its 200 points were now 111.
3. **High contrast hides part of the page.** With forced colors, the gauges lose their needles and
   bars, and the plan's legs are bare numbers. In a light theme, the puffs' shape is white on white
   on the strip and beside the gauges, so nothing shows which clouds are the puffs until she picks
   them. The figures and verdicts can still be read.
4. **A flag at the north edge is all but invisible.** Its pole and cloth are cut off by the map's
   edge. At 375 by 600, with the flag at (4000, 60), only a dot of some five pixels shows.
5. **Resuming an Ace's round at its plan leaves the focus on "Logbook".** So the arrow keys do nothing
   until she tabs to the map. Starting a round or a drill moves the focus to the game.
6. **README.md's "within two" for a steady habit at the edge has rare exceptions.** Eight readings
   in those three million rounds were three to five off. The worst had a wide margin and said "maybe".
