# Notes

## Rules that must always hold
1. A runner is surrounded only when the chain, the fence and the fixtures that I see leave them no path to the open yard. The chain is its children and their joined arms. It never passes through a runner who's in the open yard.
2. A new catcher joins at the end that caught them. For a tag, that's the end that reached them. For a ring, it's the whipped end during a whip, and otherwise the steered end.
3. A break happens at the most strained grip, and only if that grip is strained to its limit.
4. Nobody in the chain changes places, drops out or is in it twice, whether it breaks or I swap ends.
5. I can swap ends at any moment of play, even while the chain is broken.
6. I win only by catching everyone before the bell, and nothing is caught or scored after it.
7. Surrounding several runners at once is worth more than catching them separately, whips included.
8. No grip breaks in the two seconds after a rejoin, and nothing else ever spares a grip its strain.
9. While the yard is hidden, no key changes the game.
10. No child or arm is ever on a fixture, or passes or reaches through one.
11. Practice never leads to another day, or carries points over.
12. Only a tag by the whipped end, during its whip, earns a whip bonus, and only once.
13. Each line of the tally counts only its own kind of points, and together they make the day's score.
14. A whip bonus depends only on the chain's length, and a longer chain never earns less.
15. Runners never keep each other from going to their friends.
16. Unless a message covers the yard, the runners' names and counts in it add up to the number that's left to catch.

## Other rules
- Each day has its own yard. Columns and rows count from 0, and ranges include both ends.
  - Monday, the blacktop: no fixtures.
  - Tuesday, the shed: a shed on columns 18–22, rows 8–11.
  - Wednesday, the bike racks: railings on column 13, rows 0–7, and column 26, rows 12–19.
  - Thursday, the ball court: railings down column 26, except for gates at rows 3–6 and 13–16.
  - Friday, the garden: railings on rows 5 and 14, columns 24–32, and column 32, rows 6–13. Flower beds on columns 11–14, rows 4–6 and 13–15.
- Sheds, railings and beds each have their own look, even without color, and only a message covers them. A day's opening message names its yard, and says how to use it.
- A fixture stops a leader or a whip as the fence does, and one who meets it at a slant slides along it. The chain follows round it within arm's length, never snags, and is strained by that bend as by any other.
- To tag, close a ring or rejoin, the straight line between the two children mustn't cross a fixture's tile. A line that only touches a corner doesn't cross it, unless that tile is diagonally between the two children's.
- A loose half runs round fixtures. If I stand still, it rejoins within ten seconds of the break.
- Runners start on clear tiles, and go round fixtures to reach their friends. They keep off the fence, but not off fixtures. No shove puts them on or through one, though one who's squeezed may slip out round its corner. Nobody ducks under one.
- Runners who meet step round each other where there's room, and push past where there isn't, so they may share a tile. They come within 2.5 tiles of where their friends are meeting, and then spread out in a loose group. They may wait where the chain is in their way, but nobody stays on one tile for five seconds while they're over 7 tiles from that place, and over 8 from every catcher.
- `--day` takes a day's name in lower case, and anything else exits with status 2. It's practice: the opening message says so and shows the rules, and after a win or a loss Enter lines up the same day, with the runners in new places and a score of 0. No message then speaks of the week or of another day.
- The chain, the fence and the fixtures cut the yard into patches. A fixture's tiles are in no patch, and an arm that touches one, even at a corner, leaves no gap. The largest patch is the open yard, tied patches are all open, and a pen has no size limit. So a line right across the yard catches everyone on its smaller side, and one that leaves as many clear tiles on each side catches nobody.
- A ring is credited to the whipped end in a whip, and otherwise to the steered end, even if it was the other end or the middle that closed the gap.
- A broken chain catches nobody. Its halves keep their order, and the loose half runs to rejoin.
- Only the two ends can tag, and they reach 1.6 tiles. If both can reach a runner, the nearer one does, and the front wins a tie. An end tags one runner at a time, and of two in reach it takes the one whose name comes first.
- A new catcher can't tag for 0.6 seconds. One who joins the steered end becomes the leader.
- Runners move between tiles that are side by side, so they can't slip through a diagonal line of arms. A moving chain shoves them to the nearest clear tile on their own side of it. If they're squeezed against the fence or a fixture, or between two parts of it, they slip out along it, as far as it takes to get clear, which on rare occasions is several tiles in one tick. Only one whom a broken chain has cut off, and left no room at all, ducks under its arms.
- In a whole chain of four or more, the two ends join hands when they're close, which closes a ring. The leader can also pass through the chain to close one.
- Runners who are cut off in separate pockets at the same moment count as one ring. The bonus for n runners is 100 × n × (n − 1).
- A runner who's surrounded and in reach at the same moment counts as surrounded.
- Only a swap starts a whip, and a swap from standing doesn't. It dies down in about a second at most, and ends sooner if the whipped end is stopped short or catches someone, or if the chain breaks.
- A whip bonus is 10 points for each child who was in the chain when that tick began, up to 90, on top of the tag's 100. A runner who's surrounded earns none.
- For three seconds of play, the bottom line tells of the latest ring or whip, as in `Whipped Fi! Bonus 60`. A break's news comes first.
- The tally has `Whip bonuses` below `Ring bonuses`, even when it's 0. They're kept or lost with the rest of the day's points.
- After a swap, the new leader stands until they're steered.
- A longer chain runs more slowly, and a runner who keeps sprinting tires.
- Only one grip is broken at a time. Of two that are equally strained, the one nearer the front breaks. The loose half stumbles for a second before it runs back.
- Holding tight covers a whip, and the grip of anyone who's caught meanwhile. Only a rejoin starts it, so a new recess begins without it. A catch or a swap neither ends the two seconds nor starts them again, and they stop whenever the clock does.
- A catch on the last tick before the bell counts.
- Each day has more runners, and faster ones. A day that's lost is played again with the runners in new places, and without its points. Nothing is saved between runs.
- The clock stops while the window is too small for the yard. Q and Ctrl-C still quit, and every other key does nothing, then or later. That includes Ctrl-Z. Esc takes up to 50 ms to be read, so one that's read within 50 ms of the yard coming back is dropped too.
- Alt with a letter counts as Esc and then that letter, since that's what a terminal sends. But Alt with a capital O doesn't pause, since some terminals begin an arrow that way.
- An arrow with Shift, Ctrl or Alt does nothing. But on a terminal that sends Alt with an arrow as Esc and then the arrow, it pauses.
- With Num Lock off, the number pad's middle key does nothing.
