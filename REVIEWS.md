# Reviews

## 2027-01-09, of 850517d

I tried the built page in Chromium, from 320 to 1,280 pixels wide, by mouse, keys and emulated touch: trims, Undo, reloads, two tabs, Back, damaged links, horns of 0.4 and 12 m, and 40 quick trims during a lesson. I played all four tunes on eight horns (640 notes), and accepted 20 offered valves, which each kept their promises. On the rules alone, I ran 2,000 random sessions of 14 changes. Every horn read back from its link, no note went the wrong way, and nothing panicked. I didn't listen to the sound, or use a real phone.

### Bugs, worst first

**1. The Slide control and a tune's row give different figures for the same place.**
- Input: choose Trombone and Happy Birthday, and press E twice. The lit note is "D4, R, 173 mm". Move Slide until it reads "+174 mm", which is the nearest that it shows, and press R.
- Right: D4, and the tune moves on. README.md says that every note, played as shown, sounds within 30 cents, and that figure is the only one that the slide has.
- Seen: E♭4, 39 cents sharp, and the tune stays put. D4 is where Slide reads "+346 mm", and nothing on the page says that one figure is twice the other. The green rings are in the right place.

**2. A flare whose drag is interrupted stays on the page, but is lost at the next trim or reload.**
- Input: on a touch screen, choose Hunting horn and Happy Birthday. Drag Flare down to a 23 mm bell, and have the touch canceled, as a system gesture would (`touchCancel` in Chromium's DevTools protocol). Wait, tap "Trim 10 mm", and then Undo.
- Right: the flare is either kept or dropped when the touch ends. A trim keeps the flare, and one Undo brings back exactly the horn that was there.
- Seen: the page goes on showing the 23 mm bell, with the tune fitted to it, and offers no valve for its five missing pitches. The trim changes the bell to 120 mm, and Undo leaves it at 120 mm. A reload in place of the trim gives 120 mm too.

**3. A second finger's press doesn't count as a repeated note.**
- Input: on a touch screen, choose Hunting horn and Twinkle, Twinkle, which begins D4 D4. Press the lit D4 on the chart, press it with another finger just before lifting the first, and lift both.
- Right: the third note is lit. README.md says that a new press is a new breath, and a press over a held key does count.
- Seen: the second note is still lit.

**4. A finger that slides off a trim button still trims, if another is holding a note.**
- Input: on a touch screen, choose Hunting horn and hold a note on the chart. Put a second finger on "Trim 100 mm", slide it 200 pixels left and 100 up, and lift it there.
- Right: 3,370 mm, since leaving a button calls off its press, as it does with one finger.
- Seen: 3,270 mm. Undo brings it back.

### For the owner to decide

I saw each of these. They look deliberate, or are gaps that were known.

- **Should an old tab be able to erase a newer tab's drawings?** Leave tab A open. In tab B, draw a 700 mm line and then a 600 mm one, and close it. Trim in A. The 700 mm horn is gone for good, with no warning.
- **Should Undo take back this tab's trim before another tab's change?** Trim an 800 mm line in tab A, click Trumpet in tab B, and Undo in A. That gives the Trumpet, with a notice, and it takes a second Undo to get the 800 mm line. The ticket asks for one.
- **Should Redo outlast a reload?** Draw a horn, Undo, and reload, and the drawing is gone. Ctrl+Z in the middle of a stroke drops that stroke and also undoes the change before it, so this can happen by mistake.
- **Should small trims use up Undo?** After 101 trims of 10 mm, neither the horn as it was drawn nor any earlier one can be brought back.
- **Should a valve or a slide be able to block a trim?** The ticket's only limit is 400 mm. An 800 mm line with a valve 670 mm along refuses even 10 mm, and the Trombone stops at about a meter. The page says why.
- **Should the letters follow the keyboard's layout?** Keys go by their place on a US keyboard. On a German one, a tune's "Y" is the key marked Z, and the key marked Y does nothing.
- **Should a second finger work the valves' buttons?** While one finger holds a note, a tap on "Valve 1" does nothing, though a tap on a trim works.
- **Should the slide's ring stay in the picture?** Draw from (300, 100) to (900, 100), round to (900, 180) and back to (200, 180), and choose Happy Birthday. With the slide in, the ring for the eleventh note, at 243 mm, is past the right edge. The one on the Slide control still shows.
