# Draw a Horn

Draw a looping line, and it becomes a brass horn. The page measures the tube, works out its notes from its width along the way, and lets you play them to a field of cattle. All of the sound is synthesized.

| To | Do this |
|-|-|
| Make a horn | Draw in the sky. A tube is from 0.4 to 12 meters long, and the picture is a meter wide. |
| Blow | Hold a note on the chart, and move up to blow harder. Or hold the mouthpiece and drag away from it, or hold a key from Q to P. |
| Add a valve | Pull a loop out of the tube. It closes by itself, and there's room for three. |
| Press a valve | Click it or its loop, hold 1, 2 or 3, or move across the chart. |
| Get a slide | Draw a straight hairpin. The one that can come out furthest, up to 250 mm, turns silver. Drag it by its handle. |
| Lengthen the tube | Pull the bell. |
| Shorten it, to sharpen it | Click "Trim 10 mm" or "Trim 100 mm". |
| Call the cattle | Any note brings them closer. Each comes home when her own note is held, in any octave. |
| Learn a tune | Choose one above the picture, and play the note that's lit. "Listen" plays it for you. |
| Get a tune's missing notes | Accept the valve that the page offers. |

Drawing a tube or a loop, and pulling the bell, need a pointer. The keyboard can choose a horn, set its flare, trim it, remove a valve, play every note, and do all that a tune offers.

Escape abandons a stroke, and Ctrl+Z undoes a change, up to a hundred back. Each trim is one step, and changes of flare in a row count as one. Ctrl+Z during a stroke abandons it, and also undoes the change before it. Adding or removing a valve lifts those that were clicked down. Drawing a new horn does too, and closes the slide, even if you then abandon the stroke.

A trim is refused, and the page says why, if it would leave less than 400 mm of tube, or leave a valve or the slide in the last 15%, which is the bell. So it never takes a valve or the slide away, or changes one. The valves stay down, the slide stays out, and a note that's held goes on. A stroke is abandoned first, even if the trim is then refused, but a refused trim doesn't stop Listen or start a tune over.

In any window of at least 320 pixels each way, the whole picture fits. A finger on the picture draws, and one on the chart blows, but wherever the page is scrolled to, a band at least 44 pixels across scrolls it. On a phone on its side, that's beside them. On a touch screen, any part of a bell that sticks out of the picture scrolls too.

A touch on Flare or Slide that the browser takes over, to scroll or for any other reason, leaves them as they were before it, with nothing saved and no step of Undo. Like an abandoned stroke, one that had moved Flare still stops Listen and starts a tune over.

A cow's letter is in front of the horn, and clicks and strokes go through it. Only the slide's handle, and its mark for a tune, are in front of her letter.

The horn is kept in the browser with its steps of Undo, so they outlast a reload, though Redo doesn't. A damaged step is dropped. If room is short, the horn is saved first, and then each step that still fits, from the latest back. With several tabs open, the horn and the steps that are kept are those of the tab that was changed last, and Undo there brings back the horn that it replaced.

"Copy link" shares the horn. Opening a link saves nothing until the next change, so a friend's horn that's only been looked at is kept by its link alone. A link that's cut short is refused, unless it's an older one that doesn't give its size.

The sound is loaded at a visit's first click, touch or key. If it can't be, the page says so, and tries again at the next note, Listen or call, and when the browser sees the connection come back. It mentions https only if the address is the cause.

It's written in Stet, whose pages are experimental. It has only been tried in Chromium, and its sound needs https or localhost.

    stet run --watch                  # serves it at http://127.0.0.1:8080
    stet prove --thorough
    stet test --thorough --scripts
    stet release                      # writes the site to site/dist

## Limits

- Keys go by their place on a US keyboard, whatever is printed on them.
- A second finger may not work a valve or count as a new breath, and still trims if it slides off the button.
- On a phone, the first touch only wakes the sound.
- The slide is dragged by its handle, since a pull on its silver tubing adds a valve, and its ring for a tune can be outside the picture.
- A canceled drag of the slide's handle leaves it where it was dragged.
- The first note after the server was down can start late.
- A valve that the chart pressed stays down for the keys.
- Each click on a × removes a valve, even in a double click.

## Tunes

**Fitting.** A note is playable if the horn sounds it within 30 cents, as the chart rounds them, with any valves and the slide at any whole millimeter. The whole tune moves to where the fewest pitches are missing. Ties go to the fewest that need the slide, then the smallest move, then the downward one. Of several ways to play a note, one with the slide in comes first, then the fewest cents off, then the least slide, then the chart's leftmost. Any change to the horn fits the tune again and starts it over, even a stroke that's then abandoned. The tune isn't saved, linked or undone.

**Playing along.** The row and the Slide control both give how far out the slide is, as in "173 mm out", and the air goes twice that much further. The tune moves on when you sound its next note, in any way, and skips those that are missing. A repeated note needs a new breath: a new press, or a jump to it with the pointer. A key that's held through a wrong note, a change of valves or a change of horn is still the same breath.

**Listening.** Missing notes are rests. It stops at a second click, or when you blow, choose another tune, change the horn, play a call or leave the window. It has the horn to itself, so it ends a note that you're holding, and clicks on the valves and moves of the slide do nothing until it's over. They then go back to where you had them.

**The valve on offer.** The page picks one place, clear of the slide's whole travel, the bell, the mouthpiece and the other valves, where any loop would fit in the picture. Of the loops from 80 to 1,000 mm there, in the tubing's steps of 5 mm, it offers the one that leaves the fewest pitches missing. Ties go to the fewest cents off, summed over the pitches that can be played, and then to the shortest. There's no room if the horn has three valves, or no clear place. Nothing is offered in the middle of a stroke or a drag of the flare.

## The rules, and how they're kept

The proofs are about the page's calculations, in site/src/rules. For every rule below, these are only tested: reading the keys and the pointer, bending a stroke into a tube, the widths that a flare gives, turning a frequency into a note's name and cents, all that's drawn or heard, links, saving and Undo. test/sound.mjs listens to the built page in Chromium, plays a tune on it, and cuts and restores its connection.

**Pressing a valve adds exactly its detour's length.** A detour comes back to the place that it left, even if you let go somewhere else, so it bypasses nothing. It's proved that the column of air that gives the notes grows by exactly that length, whatever else is held. That the loop in the picture ends under its valve, and is in front of the tube all the way round, is only tested. Where two loops share a stretch, the later one is in front.

**Lengthening a tube of the same shape lowers its notes.** These are proved:
- Of two horns with the same flare, the longer has every open note lower. An open note has the valves up and the slide in.
- Pulling the bell never raises a note, whichever valves are down and wherever the slide is, during the pull or after it. But if another hairpin takes over as the slide, that's proved only for notes with the slide in.
- A long enough pull lowers each of those notes. That's 4 mm, plus 1 mm for every 30 mm that the valves and slide are adding.
- Pressing more valves or pulling the slide never raises a note, and blowing harder never lowers one.

It's only tested that a valve, the slide or a shorter pull does lower each note, and that blowing harder does raise it.

**A trim takes exactly its length off the tube, or changes nothing.** These are proved:
- It takes that much from the tube's end, and keeps the line that's left, the mouthpiece, the flare, the valves and the slide. A trim that's refused changes nothing.
- It's refused exactly when it would leave less than 400 mm, or a valve or the slide in the bell, and the reason that it gives is true. No horn has a valve in its bell.
- Whatever is held, the column of air is shorter by just that length, and no note is flatter.
- Every note is sharper if the trim is at least 4 mm, plus 1 mm for every 30 mm that the valves and slide are adding.

That a smaller trim does sharpen each note is only tested. So are the buttons' lengths, the wording of a refusal, and abandoning a stroke.

**One Undo after a trim brings back exactly the horn that you had, with all its notes.** This is only tested, on generated runs of trims, pulls of the bell and valves. If another tab has changed the horn since the trim, the first Undo gives that tab's horn, and the second gives yours.

**A valve or a slide goes on sounding where it was fitted,** as a share of the tube, after the bell is pulled or trimmed. Otherwise it could end up in a narrower part of the horn, and a longer tube could give a higher note. So a valve that was fitted halfway along still sounds halfway along, and keeps its width, as the unrolled picture shows. Two horns of the same shape can therefore sound different with a valve down or the slide out.

**A horn keeps its slide while the bell is pulled.** It's proved that it's the same hairpin with the same travel, unless the slide is in and one with more travel takes over. It's only tested that a better slide, or a horn's first, appears as soon as the growing tube offers it, even in the middle of a stroke.

**A change leaves the rest of the horn alone.** It's proved that adding or removing a valve changes nothing else, keeps the other valves in order, and changes no length or note that's played without it. A valve is accepted exactly when the horn has fewer than three, its place isn't in the bell, and its loop is 80 to 5,000 mm long. Pulling the bell only adds to the end of the tube, and keeps the flare and the valves. If it adds nothing, it changes nothing. Setting the flare changes only the flare.

**The chart shows the horn's own notes.** It's proved that there's exactly one column for each way to hold the valves, shortest first, and that each has the horn's length and its ten notes with those valves down.

**Tubing that merely crosses stays unconnected.** It's proved that the column of air is as long as the whole tube, plus the pressed detours, plus twice the distance that the slide is out, and that a tangle has the same open notes as a straight horn of its length and flare. It's also proved that a stroke makes a valve only if it began as a loop, and then just the one, where it began.

**A slide is offered only where two stretches run parallel into a bend.** Each candidate is checked against this rule when the tube is made, and it's proved that no horn has a slide that breaks it:
- It has two legs of 70 to 250 mm, with at most 320 mm of bend between them, and is clear of the last 15% of the tube.
- Each leg stays within 10° of one direction or its opposite, and on average they're within 8° of parallel.
- The legs meet the bend within 15 mm of abreast, and are at least 18 mm apart at each distance from it.
- The bend is one U. It bulges or turns back by 60° at most, and never touches or crosses itself: places that are 25 mm apart along it are at least 18 mm apart.

These distances are between the middles of the tubing, at its 5 mm steps. They come from a table of cosines, and that it agrees with the picture is only tested. So is that a hairpin does get a slide, and which one is chosen.

**A slide's handle can always be seen and reached.** As a slide comes out, the horn moves over just enough to keep it in the picture, and shrinks if moving would push its other end out. The same goes for tubing that would be outside, such as a bell that was pulled while the horn had moved over. The horn holds still during a stroke. The handle is in front of every other part and of the cows' letters, and the count of cows moves to the bottom corner rather than cover it. All of this is only tested.

**A press on tubing that you can see never pulls the bell, unless it's the bell's own.** The bell takes a press wherever it's drawn, including where its mouth covers other tubing. A near miss goes to whichever is nearer, and the clear sky just around the mouth pulls the bell too. This is only tested, on generated tangles, against the shapes that are drawn.

**Every note of a tune, played as shown, sounds within 30 cents, and none is called missing that the horn can play.** These are proved:
- The way that's worked out for each note sounds it within 30 cents, as the chart rounds them.
- A note is called missing only if no valves and no whole millimeter of the slide would sound it.
- The count of missing pitches is right, and moving the tune elsewhere wouldn't leave fewer. That covers 227 semitones each way, which is beyond any horn.

How ties are broken, between moves and between ways to play a note, is only tested, against trying every one. That the page shows what was worked out is tested by playing every tune on the ready-made horns that have a slide, going only by what the row and Slide read.

**An accepted valve adds exactly the length offered, leaves exactly as many pitches missing as promised, and changes no note that's played without it.** All of that is proved. It's also proved that an offer leaves fewer missing than now, and can't be accepted for another horn or tune. That it's the best loop, and that none helps when the page says so, are only tested, against trying every loop. So are its place, its shape, and its being one step of Undo.

**A tune moves on only for its next note.** It's proved that a wrong note, or the same note in the same breath, changes nothing, that the right one moves on by one, and that just the missing notes are skipped. Telling one breath from the next, starting over and all of listening are only tested.

**Cattle come closer as the horn plays.** It's proved that while a cow hears a note she never moves away, that she comes closer until she's as near as she dares, and that only her own note calls her past there. It's also proved that holding her note for 450 ms calls her, and that she then keeps coming until she's home. That she hears the note that's playing, for as long as it's held, is only tested. So is her drifting back to graze.

**Scrolling the page never changes your horn.** This is only tested, with emulated touch: that the picture fits and a band is clear in 77 windows, swipes on phones on their side, and touches on Flare and Slide that are taken over in four ways.

**A reload takes away no horn that Undo could have brought back,** while there's room to keep it, in the tab that was changed last. The exception is a friend's horn that was only looked at before another link was opened. That's only tested, on mixed sessions and against Chromium's own limit on storage.

The notes are an estimate, from Webster's horn equation over 100 sections. Tests find them exact for a plain pipe, and within 10 cents of the formula for a cone. Against an exact calculation on the page's own sections, they find the open notes and the ready-made horns within 3 cents, and other horns within 10, with their valves down and their slides out. They leave out the mouthpiece's cup, friction, and the air just beyond the bell.

## The code

- site/src/rules has the horn, its acoustics, the tunes and the herd, with no vars or views. Start with horn.stet and horn_proofs.stet, and for tunes with compass.stet, fit.stet and offer.stet.
- site/src/sound is the synthesizer, which runs on the audio thread.
- site/src/state has what the page knows, and its handlers. site/src/views draws it. Tunes are fitted and valves are looked for in a worker, or on the page's own thread if the worker can't be loaded.

The page uses Stet's look, icons, toasts, tooltips, shortcuts and undo. The chart isn't an extra/data_table, because it's a pad to play on, whose rows have to stay evenly spaced and in order. The keys that are held don't go through widgets/shortcuts, which doesn't report a key being let go. The horn isn't fitted by extra/zoomable, where a drag pans the picture, since here a drag draws. The tunes are plain buttons, and not a select or a menu, where the keys that blow would pick one by its first letter.
