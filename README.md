# Crack the Chain

Crack the Chain is a game of chain tag for one player, in a terminal. You lead a line of children that grows with everyone it catches. The aim is to catch the whole class before the bell, on each day from Monday to Friday.

## Building and starting it
You need `stet`, and a terminal of at least 80 by 24. Run these from the top of the project:

    stet build
    tmp/main --seed 7

The game opens on this screen, and waits for you:

     Monday      Bell in 1:30    10 to catch  Strain ░░░░░░░░░░             Score 0
    ╬╪╪╪╪╪╪╪╪╪╪╪╪╪╪╪╪╪╪╪╪╪╪╪╪╪╪╪╪╪╪╪╪╪╪╪╪╪╪╪╪╪╪╪╪╪╪╪╪╪╪╪╪╪╪╪╪╪╪╪╪╪╪╪╪╪╪╪╪╪╪╪╪╪╪╪╪╪╪╬
    ╫                                                                              ╫
    ╫       ╭─────────────────────────────────────────────────────────────╮        ╫
    ╫       │                       CRACK THE CHAIN                       │        ╫
    ╫·      │                                                             │  ·     ╫
    ╫       │                        The blacktop                         │        ╫
    ╫    ·  │          There's nowhere to hide, so circle wide.           │      · ╫
    ╫       │                                                             │        ╫
    ╫       │             Catch all 10 runners in 90 seconds.             │        ╫
    ╫       │                                                             │        ╫
    ╫·      │ Tag runners with either end of the chain, and they join it. │  ·     ╫
    ╫       │   Ring them, or pen them against the fence, for a bonus.    │        ╫
    ╫    ·  │ Hairpin turns break grips, and a broken chain can't catch.  │      · ╫
    ╫       │                                                             │        ╫
    ╫       │      Arrows or WASD steer the end that's in CAPITALS.       │        ╫
    ╫       │   Space swaps ends. Turn and then swap to crack the whip!   │        ╫
    ╫·      │           Tag someone with the whip for a bonus.            │  ·     ╫
    ╫       │                                                             │        ╫
    ╫    ·  │                Enter to start, or q to quit                 │      · ╫
    ╫       ╰─────────────────────────────────────────────────────────────╯        ╫
    ╫        ·           ·           ·           ·           ·           ·         ╫
    ╬╪╪╪╪╪╪╪╪╪╪╪╪╪╪╪╪╪╪╪╪╪╪╪╪╪╪╪╪╪╪╪╪╪╪╪╪╪╪╪╪╪╪╪╪╪╪╪╪╪╪╪╪╪╪╪╪╪╪╪╪╪╪╪╪╪╪╪╪╪╪╪╪╪╪╪╪╪╪╬
     arrows steer  space swap ends  x stand  p pause  q quit

Press Enter, and you'll see your chain on the left, as `Bo━━AL`. The leader's name is in capitals. Press the right arrow to send Al after the runners, who are blue.

`--seed` starts the runners in the same places each time, and without it they start at random. `tmp/main --day thursday` is practice, in which you play that day's yard again and again, each time from 0 points.

## Playing
| Key | What it does |
|-|-|
| Arrows or W, A, S, D | Send the leader running that way |
| 1 to 9 | The same in eight directions, as on a number pad |
| X or 5 | Stand still |
| Space | Swap ends |
| Enter | Start, or go on from a message |
| P or Esc | Pause, and show the rules |
| Q | Quit |

While the window is too small, the game waits as you left it, and only Q and Ctrl-C do anything.

- **Tag** a runner with either end, for 100 points. They join at that end.
- **Surround** runners to catch them all at once, in a ring or against the fence or a fixture. On top of 100 each, two earn a bonus of 200, three 600, and five 2,000. They scatter if you charge at them, so circle wide.
- **Count** runners who share a tile by its number, which takes the place of a name. It reads `×2` to `×9`, and just the number from 10. It has a runner's colors, and the brighter ones if any of them is sprinting.
- **Crack the whip** by turning and then swapping ends. The old leader swings round at about twice their speed. If they tag someone while the whip lasts, that earns a bonus of 10 for each child in the chain, up to 90.
- **Mind the strain.** A hairpin turn breaks a long chain, and it can't catch until the halves rejoin. To go back the way you came, swap ends.
- **Hold tight.** For two seconds after the halves rejoin, the meter reads `hold tight` and no grip takes any strain. Then strain builds from nothing, so a bend that's still in the line can break it again.
- **Beat the bell.** When you win, each second to spare is worth 10 points.

Each day has its own yard, with fixtures to get round.

| Day | Yard | What's in it |
|-|-|-|
| Monday | The blacktop | Nothing |
| Tuesday | The shed | A shed, `▒▒`, in the middle |
| Wednesday | The bike racks | A railing, `╫╫`, from the top fence, and another from the bottom |
| Thursday | The ball court | Railings right across, with two gates |
| Friday | The garden | Railings on three sides, and two flower beds, `%%` |

Fixtures are solid, and count as fence when you surround. Nobody can tag, close a ring or rejoin through one. The chain follows you round them, but a hairpin round a railing's end strains it like any other.

## What's proved
`stet prove` proves these rules for every game. They rely on the basics that the next section lists first. A tick is one step of play, and there are 25 in a second.

- **Fixtures.** No child is ever on a fixture. No catcher steps, tags or holds hands through one.
- **Walls.** The walls are exactly the tiles under the fixtures, the catchers and their joined arms, and arms leave no hole.
- **Surrounding.** The walls cut the yard into patches, and the open yard is the largest, or all of the largest in a tie. Runners in the other patches are surrounded, and nobody who could walk to the open yard is.
- **Shoving.** A shove takes a runner to a tile that they could have walked to, unless their side of the chain has no room left.
- **Catching.** In each tick, a whole chain catches everyone who's surrounded, and leaves nobody in reach of an end that's ready to tag. It catches nobody else, and a broken chain catches nobody.
- **Order.** A new catcher joins at the end that caught them. A tick only adds to the chain's ends, and nobody is in it twice.
- **Breaks.** The chain breaks exactly when a grip's strain reaches the limit, at the most strained grip, and for at least a second. No grip has any strain for two seconds after a rejoin, and nothing else spares one.
- **Keys.** Space swaps ends at any moment of play, and no other key does. During a recess, no key by itself moves anyone or changes the score. No key that's read in a small window changes the game.
- **Winning.** A recess is won exactly when the whole class is in the chain, and no tick changes it once it's over. Only a win leads to the next day or keeps a day's points, and practice does neither.
- **Points.** A catch scores 100, a ring of n adds 100 × n × (n − 1), and a tag by the whip adds the bonus that's given above. Nothing else scores in play, and with time to spare they make the day's score. One ring beats two smaller rings with the same runners, and a ring of several beats whipping each of them.

## What's only tested
These aren't proved. `stet test --scripts` tries them on examples, on generated input and in whole games. Those include recorded Mondays, and a scripted player who wins the week at four keys a second.

- **The basics.** The proofs rely on where the fixtures are, which tile a child stands on, how far apart two children are, and whether a line crosses a fixture. They also take it that ticks keep real time, and that the screen shows what's happening.
- **The chain's movement.** The leader goes where they're steered, and the rest follow in order, within arm's length and round the fixtures. An end reaches 1.6 tiles. A hairpin strains a long chain enough to break it, and the halves find each other again.
- **Whips.** A running swap starts a whip, a standing swap earns nothing, and a whip dies down in about a second.
- **Runners.** They never walk through a wall, are never shoved through a fixture, and find their way to their friends past each other. Everyone in the chain's way is shoved, by the nearest way out, so it never passes through a runner.
- **The terminal.** Keys, options and the window's size are read correctly, and quitting puts the terminal back.
- **The tally.** The seconds to spare are counted correctly, and each kind of points is on its own line.

## What's checked as the game runs
The proofs are about calls that return, so they don't rule out a panic. The game checks that nobody is outside the fence, that a strain is in range, that a shoved runner has a clear tile to go to, and that there's a way round the fixtures. It also checks that no arm lies on a fixture's tile, and any index or arithmetic that isn't proved safe.

## The code
| In src/ | What it has |
|-|-|
| main.stet | The options, and taking over the terminal |
| view.stet, picture.stet, card.stet | The keys and the screen, the yard's picture, and the messages |
| app.stet | The days of the week, practice and pausing |
| recess.stet | One recess, its clock and its tick. The next five files are parts of it |
| recess_catching.stet | Tags and rings |
| recess_scoring.stet | Points and bonuses |
| recess_shoving.stet | The chain's move in a tick, and the tiles that it sweeps runners off |
| recess_roaming.stet | The runners' turn in a tick |
| recess_rules.stet | The rules of catching, as the claims state them |
| runner.stet, hangouts.stet | How a runner chooses where to go, and where friends meet |
| catchers.stet | Which end is steered, and the course of a whip or a break |
| catchers_walls.stet | Joined hands, and the walls that they make |
| hauling.stet | How a line of children is pulled along |
| chain.stet | The chain's order, its grips and its breaks |
| layout.stet | Each yard's fixtures, the lines that they block, and the ways round them |
| yard.stet, yard_lemmas.stet | The tiles, which of them are cut off, and the ways between them |
| body.stet | A child's position and velocity |
| recess.tests | Helpers that set up a yard for any test |
| players.tests | The classes, generated moves and wild player that tests share |

A file's tests are in the .tests file of the same name. Hauling is tested in catchers.tests, hangouts in recess_roaming.tests, and the messages in view.tests. test/run.stet types into the built program. NOTES.md has the finer rules, and the known limits.
