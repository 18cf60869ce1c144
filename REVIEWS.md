# Reviews

## 2027-01-08, at 61128dc

**No bug was found.**

### What was tried

- On the page, in Chromium with a software GPU: taps by mouse and finger, a drag that ends on a button, Space while a button has the focus, a double click on **Next town**, a hidden tab, a lost GPU, five frames a second, random steps, and windows of 960x600, 390x760 and 760x390. G was pressed all through a flight, and the goose honked again only once it was down.
- The ghosts' proved rule, on the page. Town 7 with 3,000 votes got 90 seconds of taps, shoos, lullabies and **Keep time**, and lost its GPU midway. The verdict gave 162.9 s for the race without me. A recount that was left alone took just that, and the town counted once.
- 596 races without the page, in towns that README.md's surveys leave out, up to town 4294967295, with 3,000, 5,000 and 20,000 votes. Of those, 428 were left alone. The rest had five minutes of lullabies on the leader or the trailer, of the quickest or the slowest loud beat, or of every goose in the air. All finished within 424 s, and the candidates never both stood still for two seconds.
- A lullaby played as the hint says, by a tap in the ring each second, in towns 0 to 9 with 3,000 votes. That candidate lost all ten.
- Not tried: the sound, a real GPU or phone, and other browsers.

### For the owner to decide

Each of these was seen, and could fairly be left as it is.

1. **Should a goose's ten seconds be real ones on a slow machine?** Below ten frames a second the race's clock runs slow, and flights and the drum's tempo go by it. At five frames a second, the stopwatch gained 5 s in 10. At about seven, a flight took over 13 s, and beats a second apart showed as 75 a minute.
2. **Should a long press be a beat?** Hold the town for 1.2 s, and let go. You hear the drum, the tempo shows and the ghosts set out, so the crier can't say that you slept. But the beat dates from the touch and is already forgotten, so no voter hears it.
3. **Should a tap outlast its town?** With the drum down, put a finger on a goose, press **Recount**, and then lift the finger. Nothing is shooed, and the drum is picked up in the new race.
4. **Should a click on the scoreboard reach the town behind it?** It plays a beat, and sends the ghosts out.

## 2027-01-08, at 90c19db

A second review, which looked where the first didn't. **Two bugs were found.** Neither changes a race or a verdict.

### Bugs

1. **On a phone, the Race view hides the leader behind the buttons, for over a minute at worst.**
   - Input: open `/?town=19` at 390x760 with a touch screen, and do nothing. Chromium's touch emulation shows it, and a narrow window with a mouse doesn't.
   - Right: both candidates can be seen. Race is the view that follows them, 390x760 is a size that the page has to fit, and a lullaby is played by tapping at a candidate's feet.
   - Seen: at 130 s the crier says that Uncle Monty Dollop leads by 56 sacks, but he and the ground at his feet are behind the buttons. With `/?town=18&votes=3000`, it's the same at 85 s.
   - How often: running the camera without the page, against the panels as measured on it, town 19's leader is hidden from 90 s to 165 s. A candidate is hidden for over 20 s on end in 6 of towns 0 to 19, at full size. With a mouse it happens in none of them, at either window size.
2. **The first beat can set off every earlier bounce at once, in one loud burst.** It takes an unlucky press, so it's rare.
   - Input: press the mouse button before `/?town=7&votes=3000` loads, and let it go over the town once that shows. Watch for 30 s, and click the town.
   - Right: one beat of the drum. Without the early press that's what comes, and it peaks at 0.68 of full volume. A bounce should be heard when it happens, or not at all.
   - Seen: silence for 30 s, and then the drum and 101 bounces together. They peak at 6.0 times full volume, so the sound clips.

### What was tried

- The sound, by measuring what Chromium sends to the speakers: loud, soft, muted, after going Back to the page, and after each of six first gestures.
- Fourteen window sizes with an emulated touch screen and twelve with a mouse, turning the phone, dense screens, dark mode and forced colors. Also a pinch down to nothing, two mouse buttons at once, Enter held on **Beat**, and odd addresses.
- Sixty quick changes of town, half an hour of the race's clock through seven verdicts, and a full-size race with ghosts at 60 frames a second. Memory stayed level, and the record counted each town once.
- The shoo's and the ghosts' proved rules, on the page at 144 frames a second. A finger on a goose with the drum down gave one honk and no beat, and left the drum down. The verdict and a recount both gave 162.9 s for town 7 left alone.
- 1,644 races without the page, with 3,000 votes. In 1,500 that were left alone, from town 50,000 on, Rhubarb won 765 and Custard 735. In 144 the drum kept time all race from one place, such as a bridge or the finish. All finished within 358 s, and no voter was found off the streets.
- Not tried: a dead heat on the page, since none of those races gave one. Nor listening, a real GPU or phone, or other browsers.

### For the owner to decide

The first review's four questions are still open, and this is a fifth.

5. **Should a finger's first tap be silent?** The crowd gets the beat and the ghosts set out, but no drum is heard, on the town or on **Beat**. Later taps sound. Commit c488d62 accepts this, since a browser allows no sound until a finger is lifted. But README.md says that you hear the drum as soon as you touch the town, so either it should say so, or that beat should sound at the lift.
