# Reviews

Nothing below is open. Each finding has been fixed, or else the owner has let it stand and README.md gives it as a limit.

## 2027-01-09, of 850517d

I tried the built page in Chromium, from 320 to 1,280 pixels wide, by mouse, keys and emulated touch: trims, Undo, reloads, two tabs, Back, damaged links, horns of 0.4 and 12 m, and 40 quick trims during a lesson. I played all four tunes on eight horns (640 notes), and accepted 20 offered valves, which each kept their promises. On the rules alone, I ran 2,000 random sessions of 14 changes. Every horn read back from its link, no note went the wrong way, and nothing panicked. I didn't listen to the sound, or use a real phone.

### Bugs, worst first

**1. The Slide control and a tune's row give different figures for the same place.**
- Input: choose Trombone and Happy Birthday, and press E twice. The lit note is "D4, R, 173 mm". Move Slide until it reads "+174 mm", which is the nearest that it shows, and press R.
- Right: D4, and the tune moves on. README.md says that every note, played as shown, sounds within 30 cents, and that figure is the only one that the slide has.
- Seen: E♭4, 39 cents sharp, and the tune stays put. D4 is where Slide reads "+346 mm", and nothing on the page says that one figure is twice the other. The green rings are in the right place.

**2. A flare whose drag is interrupted stays on the page, but is lost at the next trim or reload.**
- Input: on a touch screen, choose Hunting horn and Happy Birthday. Drag Flare down to a 23 mm bell, and have the touch canceled, as a system gesture would (`touchCancel` in Chromium's DevTools protocol). Wait, tap "Trim 10 mm", and then Undo.
- Right: the flare is either kept or dropped when the touch ends. A trim keeps the flare, and one Undo brings back exactly the horn that was there.
- Seen: the page goes on showing the 23 mm bell, with the tune fitted to it, and offers no valve for its five missing pitches. The trim changes the bell to 120 mm, and Undo leaves it at 120 mm. A reload in place of the trim gives 120 mm too.

**3. A second finger's press doesn't count as a repeated note.**
- Input: on a touch screen, choose Hunting horn and Twinkle, Twinkle, which begins D4 D4. Press the lit D4 on the chart, press it with another finger just before lifting the first, and lift both.
- Right: the third note is lit. README.md says that a new press is a new breath, and a press over a held key does count.
- Seen: the second note is still lit.

**4. A finger that slides off a trim button still trims, if another is holding a note.**
- Input: on a touch screen, choose Hunting horn and hold a note on the chart. Put a second finger on "Trim 100 mm", slide it 200 pixels left and 100 up, and lift it there.
- Right: 3,370 mm, since leaving a button calls off its press, as it does with one finger.
- Seen: 3,270 mm. Undo brings it back.

### For the owner to decide

I saw each of these. They look deliberate, or are gaps that were known.

- **Should an old tab be able to erase a newer tab's drawings?** Leave tab A open. In tab B, draw a 700 mm line and then a 600 mm one, and close it. Trim in A. The 700 mm horn is gone for good, with no warning.
- **Should Undo take back this tab's trim before another tab's change?** Trim an 800 mm line in tab A, click Trumpet in tab B, and Undo in A. That gives the Trumpet, with a notice, and it takes a second Undo to get the 800 mm line. The ticket asks for one.
- **Should Redo outlast a reload?** Draw a horn, Undo, and reload, and the drawing is gone. Ctrl+Z in the middle of a stroke drops that stroke and also undoes the change before it, so this can happen by mistake.
- **Should small trims use up Undo?** After 101 trims of 10 mm, neither the horn as it was drawn nor any earlier one can be brought back.
- **Should a valve or a slide be able to block a trim?** The ticket's only limit is 400 mm. An 800 mm line with a valve 670 mm along refuses even 10 mm, and the Trombone stops at about a meter. The page says why.
- **Should the letters follow the keyboard's layout?** Keys go by their place on a US keyboard. On a German one, a tune's "Y" is the key marked Z, and the key marked Y does nothing.
- **Should a second finger work the valves' buttons?** While one finger holds a note, a tap on "Valve 1" does nothing, though a tap on a trim works.
- **Should the slide's ring stay in the picture?** Draw from (300, 100) to (900, 100), round to (900, 180) and back to (200, 180), and choose Happy Birthday. With the slide in, the ring for the eleventh note, at 243 mm, is past the right edge. The one on the Slide control still shows.

## 2027-01-09, of 39b27d1

I looked where the review above didn't, and didn't try its bugs again. The code hasn't changed since. In the built page in Chromium, I tried a lost connection, blocked storage, a page brought back from the browser's cache, a hidden tab, altered links, a phone on its side, an emulated pen, and five scribbles of 11 to 12 m with a tune. I measured the sound of three notes each on three extreme horns, and all were within 2 Hz of the page's figure. I also made 1,176 random moves, some in the middle of a stroke, and every twelfth was followed by a reload, Undo and Redo, which always gave the same horn. On the rules alone, I tried 60,000 scribbled loops, and 7,200 pulls of the bell with trims and placed valves. Nothing panicked or hung. I didn't use a real phone or stylus, or another browser.

### Bugs, worst first

**1. A moment without a connection silences the horn until a reload, and the page gives the wrong reason.**
- Input: open the page and let it load. Cut the connection (I had the server drop every request), and make the visit's first click, on Happy Birthday. Restore the connection, wait 15 seconds, and hold U. Then try Listen and "Play a call".
- Right: B♭4 sounds, at 457 Hz, at least once the connection is back. README.md says that the sound needs only https or localhost, and this was localhost.
- Seen: the click brings "This browser won't make the horn's sound. It needs an https address." After that nothing makes a sound, though the tune is fitted and the page shows B♭4 playing. The notice goes and doesn't return. A reload cures it, but nothing suggests one.

**2. On a phone on its side, the picture fills the window and stops the page from scrolling.**
- Input: on a touch screen of 844 by 390 pixels, scroll down 167 pixels, and then swipe up to go on to the chart and the trims.
- Right: there's a usable way to scroll to them, or the picture fits the window. The ticket has the trims working on a phone.
- Seen: the picture is 824 by 560, so only a strip of 10 pixels at each side scrolls. A swipe on the picture, up or down, draws instead. A short one says "Hold and draw a longer line", and one from (440, 380) to (440, 20) replaces the horn with a 435 mm one. Undo is then out of sight too.

**3. Pulling a loop from tubing that's in front of the bell's mouth lengthens the horn, and adds no valve.**
- Input: draw through (100, 400), (900, 400), (900, 100), (500, 100) and (500, 350), which is 1,710 mm. The bell faces the first stretch, with clear sky between them. Press that stretch at (500, 400), and drag to (500, 560) and then (560, 560).
- Right: a valve there, with the tube still 1,710 mm. README.md says that a loop pulled out of the tube adds a valve, and the same drag 100 mm to the left gives one of 360 mm.
- Seen: the hint says "Pull the bell to draw more tube", and the tube grows to 1,920 mm, with no valve. With the widest flare it also happens on tubing that's 100 mm from the bell's end. Undo takes it back.

### For the owner to decide

I saw each of these. They look deliberate, or are gaps that were known.

- **Should an older link that's cut short be shown as a different horn?** README.md names this gap. The Hunting horn's link in the form with no size, cut to 400 characters after `horn=`, opens as a 1,940 mm horn with no warning.
- **Should a scroll that starts on Flare change the horn?** On a phone 390 pixels wide, a swipe straight down from the left part of its track scrolls the page, but also takes Curly's bell from 120 mm to 20 mm, and saves it. Undo is out of sight at the top.
- **Should the first note on a phone be silent?** If a visit's first touch holds a note on the chart, the page shows it playing and makes no sound. The second touch sounds. Browsers allow sound only once a finger has lifted, but the page doesn't say to tap first.
- **Should dragging the silver tubing move the slide?** README.md says that the hairpin "turns silver and can be dragged". On the Trombone, a drag along it from (600, 380) to (750, 380) adds a 295 mm valve, and leaves the slide in. The handle does move it.
- **Should a valve that the chart pressed stay down for the keys?** On Curly, choose Taps, click a note in the column for valve 1, and then press E, as the row says for G3. It sounds F3. Pressing and letting go of 1 doesn't lift the valve.
- **Should a second finger work the valves in the picture?** While one finger blows at the mouthpiece, a tap on a valve does nothing. With the valves' buttons not answering either, as above, a phone can't change valves during a note that's blown there.
- **Should a double click on a valve's × remove two valves?** On the Trumpet, one on the first valve's removes the second as well, which has moved under the pointer. Each is a step of Undo.
