# Crack the Chain

Chain tag in your terminal. You lead a line of children that grows with everyone it catches. Catch them all before the bell, on each day from Monday to Friday.

    stet build
    tmp/main                   # needs a terminal of at least 80 by 24
    tmp/main --seed 7          # starts the runners in the same places each time
    tmp/main --day thursday    # practice: one day's yard again and again, each time from 0 points

| Key | What it does |
|-|-|
| Arrows or W, A, S, D | Send the leader, whose name is in capitals, running that way |
| 1 to 9 | The same in eight directions, as on a number pad |
| X or 5 | Stand still |
| Space | Swap ends |
| Enter | Start, or go on from a message |
| P or Esc | Pause, and show the rules |
| Q | Quit |

While the window is too small, the game waits as you left it, and only Q and Ctrl-C do anything.

- **Tag** a blue runner with either end, for 100 points. They join at that end.
- **Surround** runners to catch them all at once, in a ring or against the fence or a fixture. Two earn a bonus of 200, three 600, and five 2,000. They scatter if you charge at them, so circle wide.
- **Count** runners who share a tile by its number, which takes the place of a name: `×2` to `×9`, and just the number from 10. It has a runner's colors, and the brighter ones if any of them is sprinting. They're caught as usual.
- **Crack the whip** by turning and then swapping ends. The old leader swings round at about twice their speed. If they tag someone while the whip lasts, that earns a bonus of 10 for each child in the chain, up to 90. So a ring of two always beats two whips.
- **Mind the strain.** A hairpin turn breaks a long chain, and it can't catch until the halves rejoin. To go back the way you came, swap ends.
- **Hold tight.** For two seconds after the halves rejoin, the meter reads `hold tight` and no grip takes any strain. They catch as usual. Then strain builds from nothing. A bend that's still in the line counts like any other, so it can break the chain again.
- Each second to spare is worth 10 points.

## The yards
| Day | Yard | What's in it |
|-|-|-|
| Monday | The blacktop | Nothing |
| Tuesday | The shed | A shed, `▒▒`, in the middle |
| Wednesday | The bike racks | A railing, `╫╫`, from the top fence, and another from the bottom |
| Thursday | The ball court | Railings right across, with two gates |
| Friday | The garden | Railings on three sides, and two flower beds, `%%` |

Fixtures are solid, and count as fence when you surround. Nobody can tag, close a ring or rejoin through one. The chain follows you round them, but a hairpin round a railing's end strains it like any other.

## What's proved
A tick is one step of play, and there are 25 in a second. All of these rules rely on some things that are only tested: where the fixtures are, which tile a child stands on, how far apart two children are, whether a line crosses a fixture, that ticks keep real time, and that the screen shows what's happening. Each point ends with any gap of its own.

- **Fixtures.** No child is ever on a fixture. No catcher steps through one, even in a whip, and no hands are joined through one. That no arm lies on a fixture's tile is checked on every call. That runners never step or are shoved through one, sliding along them and finding the way round are only tested.
- **Walls.** The walls that hold runners in are exactly the tiles under the fixtures, the catchers and their joined arms. Arms run from one child to the other with no hole or detour. Neighbors hold hands unless their grip has broken. So do the ends of a whole chain of four or more, when they're close and no fixture is between them.
- **Surrounding.** The walls cut the yard into patches. The open yard is the largest, or all of the largest in a tie. Every runner in another patch is surrounded, and nobody who could walk to the open yard is. Nor is anyone who has the run of half the yard. That runners don't walk through walls is only tested.
- **Shoving.** A shove takes a runner out of the chain's way, to a tile that they could have walked to before it moved, unless their side has no room left. That everyone in its way is shoved, and by the nearest way out, is only tested. So it's only tested that the chain never passes through a runner.
- **Catching.** In each tick, a whole chain catches everyone who's surrounded, and leaves nobody in reach of an end that's ready to tag. It catches nobody else, no end reaches through a fixture, and a broken chain catches nobody. An end takes one ring or tags one runner in a tick, and its new catcher waits 0.6 seconds to tag. How far an end reaches is only tested.
- **Joining.** A tagged runner joins at the end that tagged them. If both ends can tag them, the nearer does, and the front wins a tie. Surrounded runners join at the whipped end during a whip, and otherwise at the steered end, whichever part of the chain closed the ring.
- **Breaks.** Unless it's holding tight, a whole chain takes the strain of every move, and breaks exactly when a grip reaches the limit. The most strained grip breaks, or the one nearer the front in a tie. The break lasts at least a second, and stays at that grip until it's mended. How much strain a turn makes, and how the halves move and rejoin, are only tested.
- **Holding tight.** For two seconds of play after a rejoin, no grip breaks or has any strain, even in a whip or for a new catcher. Only a rejoin starts that time, no catch or key changes it, and a new recess begins without it.
- **Order.** A tick only adds to the chain's ends, even if it breaks or mends. Nobody is in the chain twice, or leaves the class. That the children also stand in that order, within arm's length, is only tested.
- **Keys.** Space swaps ends at any moment of play, and no other key does. Until the recess is over, no key by itself moves anyone, or changes the chain, the score or the time that's left. No key that's read in a window under 80 by 24 changes the game at all. Getting keys and the window's size from the terminal, quitting and steering are only tested.
- **Winning.** A recess is won exactly when the whole class is in the chain. It's over once time is up, and no tick changes anything after that. Only a win leads to the next day or keeps a day's points. Each day has more runners, with a higher top speed.
- **Practice.** No key leads out of practice or to another day, and no points are carried over. Reading `--day` is only tested.
- **Points.** A tick scores 100 for each catch, 100 × n × (n − 1) for a ring of n, any whip bonus, and nothing else. Each kind is counted apart, and with time to spare they make the day's score. Time to spare only scores in a win. One ring earns more than two smaller rings with the same runners. Counting the seconds to spare, and putting each kind on its own line of the tally, are only tested.
- **Whip bonuses.** Only a tag by the whipped end during its whip earns one, and that tag ends the whip. It earns 10 for each child who was in the chain when the tick began, up to 90, whatever came before it. So a longer chain never earns less, a ring of two or more beats whipping each of its runners, and adding a runner to a ring beats whipping them. Nothing but a swap starts a whip. That a running swap starts one, that a standing swap earns nothing, and how long a whip lasts are only tested.

The rest of movement and the runners' choices are only tested, and so is the rule that runners never keep each other from their friends. The tests include a scripted player who wins the whole week at four keys a second, recorded Mondays, whole classes who have to get past each other in every yard, chains that are whipped through a crowd without passing through anyone, and whole games in which each tick's picture is read back and compared with the walls and with the runners who are left.

The proofs are about calls that return, so they don't rule out a panic. These are checked as the game runs: that nobody is outside the fence, that a strain is a number in range, that a shoved runner has a clear tile to go to, that joined arms have clear tiles to lie on, that there's a way round the fixtures, and any index or arithmetic that isn't proved safe.

## The code
| In src/ | What it has |
|-|-|
| chain.stet | The order of the line, its grips and its breaks |
| yard.stet, yard_lemmas.stet | The tiles, which of them are cut off, and the ways between them |
| layout.stet | Each yard's fixtures, the lines that they block, and the ways round them |
| body.stet, catchers.stet, runner.stet | How everyone moves |
| recess.stet | Catching, the clock and the score |
| recess_rules.stet | The rules of catching, as the claims state them |
| app.stet | The days of the week, practice and pausing |
| view.stet, picture.stet, card.stet | The keys and the screen |
| players.tests | A scripted player that several tests share |
