# The Voter Who Overslept

Rhubarb and Custard got twenty thousand votes each, so the town is settling it with a sack race. Neither candidate can hop. All forty thousand supporters can, and each catches the rhythm of their neighbors, so their puffs of flour roll through the streets in bands and spirals. When enough land together, the thump bounces their candidate on. Bridges, corners and geese leave giggling heaps. A race takes about four minutes, and then a goose swears the winner in and the next town reports a tie.

You didn't vote, so you have the drum.

    stet run    # serves it at http://127.0.0.1:8080, for a browser that has WebGPU

| To | Do this |
|-|-|
| Drum | Tap the town, press Space, or press **Beat**. Try a little faster than the crowd. Much faster knocks them over. |
| Walk | Tap where you want to go, or use the arrows or WASD. |
| Hold your last tempo | **Keep time** |
| See who wins anyway | **Drum down** |
| Look about | Drag, pinch or turn the wheel, press + or -, or choose **Town**, **Race** or **You**. |
| Visit a particular town | Open `/?town=7`. On a slow machine, add `&votes=5000` for a smaller crowd. |

## The rules it keeps

`stet prove` checks the proofs, and `stet test` runs the tests. The four rules are claimed together on `Election.step`, which is one tick of the race. It's proved that no command of yours changes a voter or a candidate directly. **Next town** starts a new election.

**The camps are exactly equal in number and ability.**
- Proved: an election begins with the number of voters that's asked for in each camp. They come in pairs, one from each camp, with the same natural tempo, stride and clumsiness. Nobody ever joins, leaves, changes sides or changes ability. Both candidates are moved by the same rule, at the same moment.
- Proved: hearing, steering and tripping treat the camps alike. If everyone changed sides and the candidates changed places, a voter who was landing would hear the same, and make the same hop or take the same fall. Every move in a race is chosen by that rule.
- Tested: that the number is 20,000, and that voters follow their own candidate and not the other.
- It isn't proved that a whole race is even. Where each camp starts and which side of the street its candidate has are the luck of the town, and within a tick, the Rhubarb voter of each pair goes first. In the survey below, neither side had an edge that chance wouldn't explain, but no test would fail if one did.

**Rhythm passes only between neighbors, or from your drum.**
- Proved: a voter's rhythm changes only when they come down. If they trip, it goes back to their natural tempo. If they land, it's worked out from their own, from exactly those who are on their feet within four spots at that moment, and from the drum, and nothing else comes into it.
- Proved: the drum is heard just within 34 spots, for 1.1 seconds, and a beat that's farther off or older does nothing. A voter who hears no neighbor and no drum keeps their tempo, or drifts back toward their natural one. The drum only sounds when you play it, or have it keep time.
- Tested: what a voter makes of what they hear. Neighbors fall into step, and both camps follow the drum. A beat comes from where you stand, in the tempo that you tap.
- The line-up gives everyone's first landing a ragged swirl, so that there's something to see at once.

**Candidates advance only on their own supporters' landings.**
- Proved: a thump counts exactly the candidate's own supporters within 12 spots, and those of them who landed in the last 120 milliseconds. Those two numbers alone set the push. Until the race is over, a candidate moves just when the landings come to over a fifth of those supporters, plus four. They never lose ground, and the first one home stays the winner.
- Tested: which spot a candidate's progress puts them on, and that drumming beside them helps. A race is won without the drum in seven towns, two of them at full size.

**Everyone who falls gets up again.**
- Proved: a fall lasts at most four seconds, and in the tick when it ends the voter gets up. They can't be tripped again on the way up.

**Every town can hold its race.**
- Proved: no two voters ever hold one spot. Making a town and lining up in it can't panic, for any seed, unless its streets have fewer spots than there are voters.
- Tested: the plans of all 100,000 towns that the page picks from have room for everyone in their squares alone. That a town has the room that its plan promises is tested on generated seeds, and the full line-up in 45 towns.

### Where the proofs stop

- They're about calls that return. Only the line-up is proved not to panic, and nothing proves that a race ends.
- They rely on Stet's own libraries, such as its random numbers, working as described.
- The claims about rhythm and steering use the code's own formulas. So they say what those may depend on, and not that they're well tuned.
- None is about what's drawn, or about which command a tap or a key gives.

The rest is only tested: the town's layout, that voters keep to the streets, the controls and the crier. The page's tests run a twin of the world, and look where it says for voters, flour, the fallen and their floating "HA"s, the candidates, the drummer, a goose, the buildings, the monuments, the hat and the confetti. Nobody has listened to the sound, and it has only been drawn on a software GPU.

### A survey of races

slow/races.stet races without the drum in as many towns as you like, starting at town 0. It takes minutes, so `stet test` doesn't run it.

    stet build slow/races.stet && tmp/races 200 20000

| Towns | Votes each | Rhubarb won | Custard won | Unfinished | Seconds |
|-:|-:|-:|-:|-:|-|
| 1,000 | 3,000 | 493 | 507 | 0 | 144 to 305 |
| 200 | 20,000 | 106 | 94 | 0 | 155 to 346 |

## The code

It's all in site/src.

- rules/ has the rules, in whole numbers. Start with crowd.stet. Their lemmas are in rules/proofs/.
- town/ makes a town from a seed, and election/ runs a race in it.
- cast/ poses the leading characters, and draw/ has the shaders. There are no images.
- world.stet puts those on a clock, and app.stet is the page.

A voter decides things only on landing, so the CPU handles about one in forty of them in a frame, and the GPU plays out each hop.

The page uses Stet's look, icons, tooltips and extra/gestures. It leaves out extra/zoomable, which magnifies markup and can't follow a race; widgets/shortcuts, which has no keys that are held; and widgets/toasts, since the crier has one line that's always there.
