# Reviews

## 2027-01-09, at 11a6af9

I found one small bug, and no wrong landing, score, weight or habit.

### What I tried

All of it was on the released page in Chromium, unless it says otherwise.

- Played 22 rounds from the screen, at every level, plain and drills, and then removed them in a
  random order while a second tab watched. Every miss, total, weight, margin, row and habit matched
  sums of my own.
- Removing: double clicks and taps on either answer, a held Enter, the second of three pages, tied
  rows, Back to a cached page, and a round that lands, or finishes in another tab, while the
  question is open.
- Storage that's full, blocked or cut short, tabs on the builds from before drills and before
  removing, odd links, and drags off the map.
- A logbook of 60 rounds on 23 screens, none of which scrolled sideways.
- Outside the page, 60,000 Ace drills for the slowest to deal, and simulated players for the margins.

### Bugs

1. **The page promises a way back to a round, and the logbook has none.**
   - *Input:* the logbook has Pilot sky 21, but its flags have been lost, as when "balloon.round" is
     deleted or damaged. Open `?level=pilot&sky=21`, and launch two flights. Press "New round", which
     says "You can go on with it from the logbook". Pick "Student", and open the logbook.
   - *Right answer:* a button for "Pilot, sky 21: 2 of 6 flown", since the page has just promised
     one. Or else no such promise.
   - *What it did:* there's only the old finish's row, and nothing leads back. The same happens if
     that row had been removed. The two flags are still saved, and the link resumes at flight 3.

### Gaps for the owner to decide

1. **A damaged save starts afresh without a word.** With one flag at x = 8001, five logged rounds
   stayed in the table, but her habits said "There are none yet", and the round in play was gone.
   With the logbook cut short, her finished rounds showed as left at "6 of 6 flown". With the list of
   removed rounds cut short, a removed round counted again. Should she be told?
2. **Removing a friend's round doesn't give her that sky back.** Its link opens the friend's debrief
   for good, and so does the plain address until she plays another round. So if a friend tries a
   challenge in her browser first, she can never fly it there.
3. **A removal can be lost.** With the storage full, the row goes and a notice shows, but other tabs
   keep the round, and a reload brings it back. Of two removals timed to the same millisecond in two
   tabs, one was lost, ten times in ten.
4. **A round can be logged before its last balloon lands.** If a second tab is open on the same round,
   it's logged at the sixth launch. The first tab's logbook then showed 109 points, while its total
   was 79 and the balloon was in the air. The flag is fixed by then, so this only spoils the ending.
5. **A strong habit's margin holds less often than the page says.** For a simulated player who gives
   the puffs 200%, with 1,200 m of scatter, 7% to 8% of the margins over five rounds missed her
   weight, and not 1 in 40. At 600 m or less, they held as promised.
6. **Habits can take longer than README.md's half second.** Ten ordinary Ace drills took a quarter of
   a second, but the ten slowest of 60,000 took 2.2 s. No player is likely to meet those together.

### What's called proved

In a copy, I made these seven slips at once, and `stet prove` still passed. I didn't run the tests
on them. README.md now calls each of these jobs only tested.

- The fit takes the map to end 2,000 m short of its east edge, so good flags count as at the edge.
- A drill is dealt as its plain sky.
- A miss is measured from its east-west part alone.
- Every percent and margin is a tenth of what it should be.
- The verdict "too little" is worded "too much".
- One yes removes every round.
- The page's habits count removed rounds.
