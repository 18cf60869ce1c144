# The Voter Who Overslept

This is a game that you play in a browser, or just watch. Rhubarb and Custard got twenty thousand votes each, so the town is settling it with a sack race. Neither candidate can hop. Their supporters can, and each catches the rhythm of their neighbors, so their puffs of flour roll through the streets in bands and spirals. When enough land together, the thump bounces their candidate on. Bridges, corners and geese leave giggling heaps.

You didn't vote, so you have the town drum, and your aim is to change who wins. A steady beat brings the crowd near you into step, whichever side they're on, and a slow lullaby holds them back. Once you take part, pale ghosts run *the race without you*. A race takes three or four minutes. Then a goose swears the winner in, the crier says whether you swung it, and the next town reports a tie.

## Play a race

Run this in the project's folder. You'll need a browser that has WebGPU.

    stet run

1. Open <http://127.0.0.1:8080/?town=7&votes=3000>. The crier says, "3,000 votes each, and you slept through it. Here, take the drum!"
2. Watch without touching anything. After a little over three minutes the crier says, "You slept through it. Rhubarb won in 162.9 s, with you or without you."
3. Press **Recount** while that's showing, and then **Lullaby**. Tap in the ring at the feet of Rhubarb's candidate, who is pink, once a second for the whole race. That should hold her back, and if it does, the verdict begins, "You swung it! Custard won".

An address always gives the same town. Without `town` you get a random one, and without `votes` you get the full 20,000 a side. A smaller crowd suits a slow machine, and the smallest is 3,000.

| To | Do this |
|-|-|
| Drum | Tap the town, press Space, or press **Beat**. Try a little faster than the crowd. Much over two beats a second knocks them over. |
| Walk | Tap where you want to go, or use the arrows or WASD. |
| Hold a candidate back | Press **Lullaby** or L to make your beats soft, and tap slowly in that candidate's ring. |
| Stop a goose from tripping people | Tap it to shoo it, or press G when you're near it. |
| Hold your last tempo | Press **Keep time**. |
| See who wins anyway | Press **Drum down**. |
| Race again | Press **Recount** or **Next town**, at any time. |
| Look about | Drag, pinch or turn the wheel, press + or -, or choose **Town**, **Race** or **You**. |
| Turn the sound off | Press **Mute**. |

That's all that you need to play. The rest of this page has [what's proved and what's tested](#whats-proved-and-whats-tested), [the fine print](#the-fine-print) and [a guide to the code](#the-code).

## What's proved and what's tested

It's proved that the rules treat both camps alike, that nothing you do changes a voter or a candidate directly, and that the verdict is true. What the page draws, and how it reads taps and keys, is only tested. That whole races come out even is only surveyed. Here are the main rules, with how each is checked. `stet prove --thorough` checks the proofs, and `stet test` runs the tests.

**The camps are exactly equal in number and ability.**
- Proved: an election begins with the number of voters that's asked for in each camp. They come in pairs, one from each camp, with the same natural tempo, stride and clumsiness. Everyone begins on their feet, in their own tempo. Nobody ever joins, leaves, changes sides or changes ability. Both candidates are moved by the same rule, at the same moment.
- Proved: hearing, steering and tripping treat the camps alike. If everyone changed sides and the candidates changed places, a voter who was landing would hear the same, and make the same hop or take the same fall. Every move in a race is chosen by that rule.
- Proved: both candidates take one path, so the same progress puts either on the same spot. If they changed places, each camp would be shown just the race that the other was.
- Tested: that path is the middle of the street, and well clear of the curbs and monuments. Candidates who are nearly level are drawn to either side of it, and each is in front for part of the way. That's only for show, and their thumps are still counted in the middle. Both can be seen on the starting line, at 960x600 and at 390x760.
- Tested: that the number is 20,000, and that voters follow their own candidate and not the other.
- Tested: the camps line up marbled, and which is thicker at the front is the luck of the town. That's judged over 200 small line-ups and 100 full ones, so a very slight lean could pass.
- Only surveyed: that whole races come out even, whichever way round the town runs, and with the drum or without. The figures are below. Within a tick, the Rhubarb voter of each pair goes first.

**Rhythm passes only between neighbors, or from your drum.**
- Proved: a voter's rhythm changes only when they come down. If they trip, it goes back to their natural tempo. If they land, it's worked out from their own, from exactly those who are on their feet within four spots at that moment, and from the drum, and nothing else comes into it.
- Proved: voters hear only the latest beat, and just while it's within reach and no more than 1.1 seconds old. A voter who hears no neighbor and no drum keeps their tempo, or drifts back toward their natural one.
- Proved: the crowd only gets a beat when you play one, finish a tap, or have the drum keep time.
- Proved: after the first beat, one that you play can change the tempo only to the gap since the last, to half of that gap if it's loud, or to the slowest if it's soft.
- Tested: each voter's first landing is drawn from the town's seed, and owes nothing to their place, their camp or anyone else's. The town opens as a jiggle, with no beat that all of it shares, and has rolling bands by 40 seconds.
- Tested: what a voter makes of what they hear. Neighbors fall into step, and both camps follow the drum. A beat comes from where you stand, in the tempo that you tap, and **Keep time** holds that tempo.
- Proved: a drum that's down gives the crowd no beat. Only a beat, a tap, a key that walks you, **Keep time** or **Drum down** picks it up.

**Candidates advance only on their own supporters' landings.**
- Proved: a thump counts exactly the candidate's own supporters within 12 spots, and those of them who landed in the last 120 milliseconds. A voter in the air counts as being where they'll come down, so the landing itself may have been a hop farther off. Those two numbers alone set the push. Until the race is over, a candidate moves just when the landings come to over a fifth of those supporters, plus four. They never lose ground, and the first one home stays the winner.
- Tested: which spot a candidate's progress puts them on, and that drumming beside them helps. While they're level, it helps both. A race is won without the drum in seven towns, two of them at full size.

**Everyone who falls gets up again.**
- Proved: a fall lasts at most four seconds, and in the tick when it ends the voter gets up. They can't be tripped again on the way up.
- Nothing stops them from falling again soon after. It's tested that a crush on a bridge still picks itself up enough to thump its candidate on.

**Every town can hold its race.**
- Proved: no two voters ever hold one spot. Making a town and lining up in it can't panic, for any seed, unless its streets have fewer spots than there are voters.
- Tested: the plans of all 100,000 towns that the page picks from have room for everyone in their squares alone. That a town has the room that its plan promises is tested on generated seeds, and the full line-up in 45 towns.
- Tested, on generated seeds: every street spot has a way on, and a lone voter can follow it away from any curb. Where the flow parts at a curb, they may dither first, in rare cases for a minute.

**Every beat, soft or loud, is heard alike by both camps, and only within its own reach.**
- Proved: a voter of either camp hears a soft beat just within 8 spots, and a loud one just within 34. Both are as loud at the center. A soft beat that you play one to two seconds after the last has the slowest tempo.
- Proved: no other control switches **Lullaby**. Switching it plays no beat and leaves the drum down.
- Tested: that each beat, including those of **Keep time**, is as soft or loud as the button was when it was struck. So are how it fades, the tempo that's shown, the softer sound and the rings.
- Only surveyed: that a slow lullaby usually loses a candidate the race. The tests try one town.

**A goose trips nobody while it's in the air, and always comes down ten seconds after it was shooed.**
- Proved: a voter who lands within 4 spots of a goose on the ground is tripped, unless they're still getting up. Anyone else makes just the move that they would with no geese, whatever is overhead.
- Proved: a goose that's shooed from the ground is up for exactly ten seconds. Nothing you do in that race changes that, and shooing one leaves the others alone.
- Proved: only G or a finished tap can send a goose up. A shoo makes one honk, gives the crowd no beat, and leaves the drummer as they were. G's search finds the nearest goose on the ground within 34 spots, if there is one.
- Tested: that G searches from where you stand, and shoos the goose that it finds. Which taps shoo is tested at two window sizes, from near and far.
- Tested: that a goose trips people where it's drawn, how a flight looks, and that it keeps to the goose's round.

**The race without you is exactly the one that you'd see with the drum down and no shooing, and never affects the real one.**
- Proved: whatever you do and however fast the frames come, the ghosts run the race that the same line-up would run if it were left alone, to the last voter. So does the real race, until the crowd gets a beat or a goose is shooed. During the race the ghosts keep to its clock, and wait if they finish first.
- Proved: neither the ghosts nor the historians' counting changes the real race.
- Tested: where the ghosts are drawn and marked, that they're pale and behind the candidates, and that they leave at the finish. So are the counting's share of each frame, and that it gets to the end.

**The verdict and your record credit you with just the results that you changed.**
- Proved: a verdict has the real race's result and time, and those that the line-up gives if it's left alone. It says that you swung it exactly when the two results differ. It says that you slept exactly when the crowd got no beat and no goose was shooed before the finish.
- Proved: the record changes only with a verdict, and then only for that town, which counts by its latest verdict. No verdict comes once you've left. The score counts the towns in it, and those that you swung.
- Tested: the crier's words, that the verdict comes and stays for eight seconds, and that the scoreboard shows the score. All of the panels and buttons fit at 960x600 and at 390x760.

**The next town or a recount begins afresh, apart from your drum and your record.**
- Proved: it begins with no beat, no ghosts and no tap under way, without **Keep time**, and with all four geese on the ground. A tap that began in an earlier race changes nothing when it ends.
- Proved: a drum that's down stays down, and **Lullaby** and your record stay as they were.
- Proved: a recount begins from the same line-up as any other race with that town and crowd size.
- Tested: keys that are held go on walking you, a muted page stays muted, and town 0 follows town 4294967295.

**In the Race view you can see both candidates, and tap at their feet.**
- Tested: six whole races, with lullabies and without, at 390x760, 760x390 and 960x600, and with the windows changing as they go. That's against the panels as they were once measured, with a touch screen and with a mouse. The page itself is looked at in two races, on a phone that's upright and one that's on its side.

**A sound is heard once, when it happens, or not at all, and your first beat is heard unless you've muted the page.**
- Proved: the page plays a sound only when the speakers have just said that they're on, so it leaves none with the browser for later. At most one sound is ever waiting for them, and it's never a bounce or the fanfare.
- Tested, with fake speakers: which sound waits and for how long, that a first beat is heard however it's played, and that no noise is repeated when the clock stands still. How the real speakers are switched on was only tried by hand, in Chromium.

### Where the proofs stop

- They're about calls that return. Only the line-up is proved not to panic, and nothing proves that a race ends.
- They rely on Stet's own libraries, such as its random numbers, working as described.
- The claims about rhythm and steering use the code's own formulas. So they say what those may depend on, and not that they're well tuned.
- The claims take the 1.1 seconds, 12 spots and 120 milliseconds from the code, so only tests hold those numbers.
- They limit what your controls can do, and most would hold if the controls did nothing. That a tap, Space or G really plays a beat or shoos a goose is only tested.
- Apart from the one about the speakers, none is about the page itself: what it draws, how it reads taps and keys, or when it moves on to the next town.

The rest is only tested: the town's layout, that voters keep to the streets, the controls, when the drum is heard, and the crier. Town 7 is pinned to recorded figures, which include its voters' places, its finishing times, its noises and its Race view. The page's tests run a twin of the world, and look where it says for voters, flour, the fallen and their floating "HA"s, the candidates, the drummer, a goose on foot and in the air, the buildings, the monuments, the hat and the confetti. Nobody has listened to the sound, and it has only been drawn on a software GPU.

### A survey of races

slow/races.stet races in as many towns as you like, starting at town 0. Its last number is the milliseconds between beats of the drum, which plays beside a candidate for the first 80 seconds, or 0 for no drum. It fails if a race doesn't finish, or if a camp wins more than luck would explain. It takes minutes, so `stet test` doesn't run it.

    stet build slow/races.stet && tmp/races 200 20000 0

| Towns | Votes each | Drum | Rhubarb won | Of the clockwise towns | Of the others | Seconds |
|-:|-:|-:|-:|-:|-:|-|
| 1,000 | 3,000 | None | 518 | 246 of 484 | 272 of 516 | 140 to 364 |
| 1,000 | 3,000 | 420 | 505 | 248 of 484 | 257 of 516 | 119 to 256 |
| 200 | 3,000 | 1000 | 99 | 47 of 96 | 52 of 104 | 151 to 274 |
| 200 | 20,000 | None | 101 | 51 of 96 | 50 of 104 | 149 to 335 |

Every race finished, and Custard won all the rest.

slow/lullabies.stet plays a soft beat every second on one candidate, for the whole race. In the first 60 towns, with 3,000 votes each, every race finished within nine minutes, and the other candidate won 59.

    stet build slow/lullabies.stet && tmp/lullabies 60 3000

slow/courses.stet looks over the towns themselves. In the first 3,000, both candidates are on the street at every thousandth of the race, and every street spot has a way on.

    stet build slow/courses.stet && tmp/courses 3000

## The fine print

All times on this page go by the race's clock. That pauses with the race, and runs slow if the page draws fewer than ten frames a second.

### Taps and keys

What a tap does depends on where it begins.

- **On a grown goose that's on the ground,** it shoos that goose as it ends. The goose counts as it's drawn, white border and all, even if someone stands in front of it. It flaps up with its goslings, keeps to its round overhead, and comes down where it would have walked to. If G shoos it while your finger is on it, the tap does nothing more.
- **On the scoreboard or the crier,** it does nothing, though you can drag, pinch and turn the wheel there.
- **Anywhere else on the town,** it plays a beat and walks you there. That includes the tempo's label, a gosling, a shadow, a goose in the air and the goose that reads the oath. If the drum is down or keeping time, the tap plays no beat.

You hear a tap's beat at the touch, but the crowd only gets it as the tap ends. It has the time and the volume that it had at the touch, so if you hold it for over 1.1 seconds, no voter hears it. A touch that turns into a drag or a pinch gives the crowd no beat and shoos nothing, and on a goose it's silent.

Holding G down shoos only once, and **Lullaby** doesn't shorten its reach. A key that's pressed with Ctrl, Alt or Meta is left to the browser.

### The tempo

The crowd ignores a beat that's within 0.42 seconds of the last one that they took. The slowest tempo is 60 beats a minute. The tempo's label shows for three seconds after each beat, even one that they ignored.

### The first sound

A browser allows no sound until you've clicked, tapped or pressed a key. Whatever was due before that is never played, apart from the noise of that first press.

- Speakers take a moment to come on, so its beat or honk waits for them, for up to a second after you press or let go.
- If the browser allows no sound until a finger is lifted, your first tap on the town or on **Beat** sounds at the lift, as soft or loud as it was struck. It's dropped if the touch turns into a drag or a pinch, is interrupted, or outlasts its race.

### The Race view

From ten seconds into a race until its finish, the **Race** view keeps both candidates and the ground at their feet clear of the scoreboard, the crier, the buttons and the place where the tempo shows. While you keep time, it keeps you in sight too. It stands back as far as that takes, and closes in when they're near each other. If you turn the phone, or choose **Race** after looking elsewhere, it catches up within two seconds. Walking by key changes the view to **You**, unless it's **Town**.

If the panels leave less than a quarter of the window's height, as in one that's much lower than 390 pixels, the view runs on behind the tempo's label and then the buttons.

### The ghosts and the verdict

- The ghosts set out at the crowd's first beat or your first shoo, and the scoreboard's bars mark how far they've got. They're a second crowd to move, so if the page then slows down, ask for fewer votes.
- At the finish the stopwatch and the ghosts' marks stop, and the ghosts and the candidates' rings leave the street.
- If the race without you isn't over by then, the historians run it out unseen, in half of each frame's time, up to 16 milliseconds.
- The verdict is that you slept through it, that you swung it, or that they'd have won anyway. It's due 25 seconds into the swearing-in, and only if the historians are still counting then does the crier say so. It stays for eight seconds.
- The scoreboard keeps your record until the page is reloaded.

## The code

It's all in site/src, and each row builds on those above it.

| Where | What's there |
|-|-|
| rules/ | These are the rules, in whole numbers. Start with crowd.stet. Their lemmas are in rules/proofs/. |
| town/, election/ | One makes a town from a seed, and the other runs a race in it. |
| cast/, camera.stet, news.stet | These pose the leading characters, move the view and give the crier words. |
| world.stet, world/ | `World` holds all that moves, with its claims. Each part in world/ does one job with it. Start with clock.stet and commands.stet. |
| historians.stet | It finds time in each frame to run out the race without you. |
| draw/ | These are the shaders. There are no images. |
| cues.stet, sound.stet | One decides which noises are heard and when, and the other plays them. |
| input.stet | It says what a press, a lift, a cancel and each key do. |
| app.stet | This is the page, with its loop of frames. Its panels are in scoreboard.stet and controls.stet. |

A file's tests are beside it, in a .tests file of the same name. The tests that open the page are in page_tests/, by subject, and the helpers that tests share are in helpers/. All of the tests take about ten minutes, so while you work, name a file or use `stet test --only WORD`.

A voter decides things only on landing, so the CPU handles about one in forty of them in a frame, and the GPU plays out each hop.

The page uses Stet's look, icons, tooltips and extra/gestures. It leaves out extra/zoomable, which magnifies markup and can't follow a race; widgets/shortcuts, which has no keys that are held; and widgets/toasts, since the crier has one line that's always there.
