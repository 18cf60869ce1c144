# Reviews

## 2027-01-08, at 61128dc

**No bug was found.**

### What was tried

- On the page, in Chromium with a software GPU: taps by mouse and finger, a drag that ends on a button, Space while a button has the focus, a double click on **Next town**, a hidden tab, a lost GPU, five frames a second, random steps, and windows of 960x600, 390x760 and 760x390. G was pressed all through a flight, and the goose honked again only once it was down.
- The ghosts' proved rule, on the page. Town 7 with 3,000 votes got 90 seconds of taps, shoos, lullabies and **Keep time**, and lost its GPU midway. The verdict gave 162.9 s for the race without me. A recount that was left alone took just that, and the town counted once.
- 596 races without the page, in towns that README.md's surveys leave out, up to town 4294967295, with 3,000, 5,000 and 20,000 votes. Of those, 428 were left alone. The rest had five minutes of lullabies on the leader or the trailer, of the quickest or the slowest loud beat, or of every goose in the air. All finished within 424 s, and the candidates never both stood still for two seconds.
- A lullaby played as the hint says, by a tap in the ring each second, in towns 0 to 9 with 3,000 votes. That candidate lost all ten.
- Not tried: the sound, a real GPU or phone, and other browsers.

### For the owner to decide

Each of these was seen, and could fairly be left as it is.

1. **Should a goose's ten seconds be real ones on a slow machine?** Below ten frames a second the race's clock runs slow, and flights and the drum's tempo go by it. At five frames a second, the stopwatch gained 5 s in 10. At about seven, a flight took over 13 s, and beats a second apart showed as 75 a minute.
2. **Should a long press be a beat?** Hold the town for 1.2 s, and let go. You hear the drum, the tempo shows and the ghosts set out, so the crier can't say that you slept. But the beat dates from the touch and is already forgotten, so no voter hears it.
3. **Should a tap outlast its town?** With the drum down, put a finger on a goose, press **Recount**, and then lift the finger. Nothing is shooed, and the drum is picked up in the new race.
4. **Should a click on the scoreboard reach the town behind it?** It plays a beat, and sends the ghosts out.
