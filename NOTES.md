# Notes

## Rules that must always hold
1. A runner is surrounded only when the chain, the fence and the fixtures that I see leave them no path to the open yard. The chain is its children and their joined arms. It never passes through a runner who's in the open yard.
2. A new catcher joins at the end that caught them. For a tag, that's the end that reached them. For a ring, it's the whipped end during a whip, and otherwise the steered end, even if the other end or the middle closed the gap.
3. A break happens at the most strained grip, and only if that grip is strained to its limit.
4. Nobody in the chain changes places, drops out or is in it twice, whether it breaks or I swap ends.
5. I can swap ends at any moment of play, even while the chain is broken.
6. I win only by catching everyone before the bell. A catch on the last tick counts, and nothing is caught or scored after it.
7. Surrounding several runners at once is worth more than catching them separately, whips included.
8. No grip breaks in the two seconds of play after a rejoin, even in a whip or for a new catcher, and nothing else ever spares a grip its strain. Only a rejoin starts that time, no catch or swap changes it, and a new recess begins without it.
9. While the window is too small for the yard, no key changes the game, then or later.
10. No child or arm is ever on a fixture, or passes or reaches through one.
11. Practice never leads to another day, or carries points over.
12. Only a tag by the whipped end, during its whip, earns a whip bonus, and only once. The bonus depends only on the chain's length when that tick began, and a longer chain never earns less.
13. Each line of the tally counts only its own kind of points, and together they make the day's score.
14. Runners never keep each other from going to their friends. The one known gap is right beside the chain, and is under Runners below.
15. Unless a message covers the yard, the runners' names and counts in it add up to the number that's left to catch.

## Other rules
### Yards
- Columns and rows count from 0, and these ranges include both ends.
  - Tuesday's shed is on columns 18–22, rows 8–11.
  - Wednesday's railings are on column 13, rows 0–7, and column 26, rows 12–19.
  - Thursday's railings run down column 26, except for gates at rows 3–6 and 13–16.
  - Friday's railings are on rows 5 and 14, columns 24–32, and column 32, rows 6–13. Its flower beds are on columns 11–14, rows 4–6 and 13–15.
- A fixture stops a leader or a whip as the fence does, and one who meets it at a slant slides along it. The chain never snags on it.
- To tag, close a ring or rejoin, the straight line between the two children mustn't cross a fixture's tile. A line that only touches a corner doesn't cross it, unless that tile is diagonally between the two children's.

### Catching
- Only the two ends can tag, and they reach 1.6 tiles. If both can reach a runner, the nearer one does, and the front wins a tie. An end takes one ring or tags one runner in a tick, and of two in reach it takes the one whose name comes first.
- A new catcher can't tag for 0.6 seconds. One who joins the steered end becomes the leader.
- In a whole chain of four or more, the two ends join hands when they're close, which closes a ring. The leader can also pass through the chain to close one.
- Patches that tie for largest are all open yard, and a pen has no size limit. A fixture's tiles are in no patch, and an arm that touches one, even at a corner, leaves no gap. So a line right across the yard catches everyone on its smaller side, and one that leaves as many clear tiles on each side catches nobody.
- Runners who are cut off in separate pockets at the same moment count as one ring.
- A runner who's surrounded and in reach at the same moment counts as surrounded, and earns no whip bonus.

### The chain
- A longer chain runs more slowly. After a swap, the new leader stands until they're steered.
- Only a swap starts a whip, and a swap from standing doesn't. It dies down in about a second at most, and ends sooner if the whipped end is stopped short or catches someone, or if the chain breaks.
- Only one grip is broken at a time. Of two that are equally strained, the one nearer the front breaks.
- The loose half stumbles for a second, and then runs back, round any fixtures. If I stand still, it rejoins within ten seconds of the break.

### Runners
- Runners go round fixtures to reach their friends. They keep off the fence, but not off fixtures, and one who keeps sprinting tires.
- Runners who meet step round each other where there's room, and push past where there isn't. They come within 2.5 tiles of where their friends are meeting, and then spread out in a loose group.
- A runner may wait beside a chain that's in their way, about four tiles from it. On rare occasions that's one who would have got round it with nobody else about. But nobody stays on one tile for five seconds while they're over 7 tiles from where their friends are meeting, and over 8 from every catcher.
- Runners move between tiles that are side by side, so they can't slip through a diagonal line of arms. A moving chain shoves them to the nearest clear tile on their own side of it.
- A runner who's squeezed against the fence or a fixture, or between two parts of the chain, slips out along it or round a fixture's corner. They go as far as it takes to get clear, which on rare occasions is several tiles in one tick. Only one whom a broken chain has cut off, and left no room at all, ducks under its arms.

### Days and the screen
- Each day has more runners, and faster ones. A day that's lost is played again with the runners in new places. Nothing is saved between runs.
- A day's opening message names its yard, and says how to use it. Only a message ever covers a fixture.
- `--day` takes a day's name in lower case, and anything else exits with status 2. The opening message of practice says that it's practice, and shows the rules. Each try has the runners in new places, and no message speaks of the week or of another day.
- For three seconds of play, the bottom line tells of the latest ring or whip, as in `Whipped Fi! Bonus 60`. A break's news comes first.
- The tally has `Whip bonuses` below `Ring bonuses`, even when it's 0.

### Keys
- Not even Ctrl-Z works while the window is too small. Esc takes up to 50 ms to be read, so one that's read within 50 ms of the yard coming back is dropped too.
- Alt with a letter counts as Esc and then that letter, since that's what a terminal sends. But Alt with a capital O doesn't pause, since some terminals begin an arrow that way.
- An arrow with Shift, Ctrl or Alt does nothing. But on a terminal that sends Alt with an arrow as Esc and then the arrow, it pauses.
- With Num Lock off, the number pad's middle key does nothing.
