# The Voter Who Overslept

Rhubarb and Custard got twenty thousand votes each, so the town is settling it with a sack race. Neither candidate can hop. All forty thousand supporters can, and each catches the rhythm of their neighbors, so their puffs of flour roll through the streets in bands and spirals. When enough land together, the thump bounces their candidate on. Bridges, corners and geese leave giggling heaps. A race takes about four minutes, and then a goose swears the winner in and the next town reports a tie.

You didn't vote, so you have the drum.

    stet run    # serves it at http://127.0.0.1:8080, for a browser that has WebGPU

| To | Do this |
|-|-|
| Drum | Tap the town, press Space, or press **Beat**. Try a little faster than the crowd. Much faster knocks them over. |
| Walk | Tap where you want to go, or use the arrows or WASD. |
| Hold your last tempo | **Keep time** |
| See who wins anyway | **Drum down** |
| Look about | Drag, pinch or turn the wheel, or choose **Town**, **Race** or **You**. |
| Visit a particular town | Open `/?town=7`. On a slow machine, add `&votes=5000` for a smaller crowd. |

## The rules it keeps

`stet prove` checks the proofs, which are about calls that return. `stet test` runs the tests.

**The camps are exactly equal in number and ability.**
- Proved: an election begins with the number of voters that's asked for in each camp. They come in pairs, one from each camp, with the same natural tempo, stride and clumsiness. Nobody ever joins, leaves, changes sides or changes ability. Both candidates are moved by the same rule, at the same moment.
- Tested: that number is 20,000.
- Where each camp starts and which side of the street its candidate has are the luck of the town. Nothing checks that the two win equally often.

**Rhythm passes only between neighbors, or from your drum.**
- Proved: a voter with nobody on their feet within four spots hears nothing from the crowd. The drum is heard just within 34 spots, for 1.1 seconds. A voter who hears no neighbor and is out of earshot keeps their tempo, or drifts back toward their natural one.
- Tested: that each voter is given what's heard at their own spot, and that for one who does have neighbors, nobody farther off makes any difference. Neighbors fall into step, and both camps follow the drum.
- The line-up gives everyone's first landing a ragged swirl, so that there's something to see at once.

**Candidates advance only on their own supporters' landings.**
- Proved: a candidate gains ground only if one of their own supporters landed in the last 120 milliseconds, and never loses any. They're pushed just when the landings that were counted come to over a fifth of the supporters counted, plus four. The first one home stays the winner.
- Tested: the counting itself, that a race is won without the drum, and that drumming beside a candidate helps.

**Everyone who falls gets up again.**
- Proved: a fall lasts at most four seconds, and in the tick when it ends the voter gets up. They can't be tripped again on the way up.

It's also proved that no two voters ever hold one spot, given a line-up that's checked for that as each race begins.

The rest is only tested: the town's layout, that voters keep to the streets, the controls and the crier. The page's tests run a twin of the world, and look where it says for voters, flour, the fallen, the candidates, the drummer, a goose, the buildings, the monuments and the hat. The confetti and the floating "HA"s have only been looked at. Nobody has listened to the sound, and it has only been drawn on a software GPU.

## The code

It's all in site/src.

- rules/ has the rules, in whole numbers. Start with crowd.stet.
- town/ makes a town from a seed, and election/ runs a race in it.
- cast/ poses the leading characters, and draw/ has the shaders. There are no images.
- world.stet puts those on a clock, and app.stet is the page.

A voter decides things only on landing, so the CPU handles about one in forty of them in a frame, and the GPU plays out each hop.

The page uses Stet's look, icons, tooltips and extra/gestures. It leaves out extra/zoomable, which magnifies markup and can't follow a race; widgets/shortcuts, which has no keys that are held; and widgets/toasts, since the crier has one line that's always there.
