# Draw a Horn

Draw a looping line, and it becomes a brass horn. The page measures the tube, works out its notes from its width along the way, and lets you play them to a field of cattle. It can also teach you a tune on your horn. All of the sound is synthesized.

## Run it

It's written in Stet, whose pages are experimental, and has only been tried in Chromium.

    stet run --watch                  # serves it at http://127.0.0.1:8080
    stet prove --thorough             # proves the claims
    stet test --thorough --scripts    # runs all of the tests
    stet release                      # writes the site to site/dist

## Make a horn and play it

1. Drag a straight line along the top of the sky, across four fifths of the picture. The picture is a meter wide, so you get a horn of about 800 mm, and the chart shows its ten notes.
2. Hold R. At 800 mm, that sounds A♭5. Each key from Q to P blows harder than the one before.
3. Click "Trim 100 mm", and hold R again. The note is higher, and at 700 mm it's B♭5.
4. Drag down from the middle of the tube, and let go. That loop is a valve, so holding 1 lowers the note.
5. Click "Curly", which is a ready-made horn, and then "Taps". Press E, E and R to play the tune's first notes, G3, G3 and C4.

| To | Do this |
|-|-|
| Blow with the pointer | Hold a note on the chart, and move up to blow harder. Or hold the mouthpiece, and drag away from it. |
| Press a valve | Click it or its loop, hold 1, 2 or 3, or move across the chart. |
| Get a slide | Draw a straight hairpin, which turns silver. Drag it by its handle, or use the Slide control. |
| Lengthen the tube | Pull the bell. |
| Shorten the tube | Click "Trim 10 mm" or "Trim 100 mm". |
| Take something back | Press Escape to abandon a stroke, or Ctrl+Z to undo a change. |
| Call a cow home | Hold the note that her letter names. |
| Learn a tune | Choose one above the picture, and play the note that's lit. "Listen" plays it for you. |
| Share a horn | Click "Copy link". |

Drawing a tube or a loop, and pulling the bell, need a pointer. The keyboard can choose a horn, set its flare, trim it, remove a valve, play every note, and do all that a tune offers.

## What's proved, and what's only tested

The proofs cover the calculations of lengths, notes, slides, tunes and cattle. **A rule below is proved only where it says so, and the others are only tested.**

Even a proved rule relies on jobs that are only tested: reading the keys and the pointer, bending a stroke into a tube, the widths that a flare gives, turning a frequency into a note's name and cents, all that's drawn or heard, links, saving and Undo.

## The rules

### The tube and its notes

A tube is from 0.4 to 12 meters long, and its last 15% is the bell. An open note has the valves up and the slide in. Drawing a new horn lifts the valves that were clicked down and closes the slide, even if you then abandon the stroke.

These are proved:
- Tubing that merely crosses stays unconnected. The air goes through the whole tube, each pressed detour, and twice the distance that the slide is out. A tangle has the same open notes as a straight horn of its length and flare.
- Of two horns with the same flare, the longer has every open note lower.
- Pressing more valves or moving the slide out never raises a note, and blowing harder never lowers one.
- Setting the flare changes only the flare.
- The chart has exactly one column for each way to hold the valves, shortest first. Each has the horn's length and its ten notes with those valves down.

It's only tested that a valve or the slide does lower each note, and that blowing harder does raise it.

The notes are an estimate, from Webster's horn equation over 100 sections. They leave out the mouthpiece's cup, friction, and the air just beyond the bell. Tests find them exact for a plain pipe, and within 10 cents of a cone's formula. Against an exact calculation on the same sections, open notes and ready-made horns are within 3 cents, and other horns within 10, with valves down and slides out.

### Valves

A valve's detour comes back to the place that it left, wherever you let go, so it bypasses nothing. It's drawn ending under its valve, in front of the tube and of any earlier loop. Adding or removing a valve lifts those that were clicked down.

These are proved:
- Pressing a valve adds exactly its detour's length, whatever else is held.
- A valve is accepted exactly when the horn has fewer than three, its place isn't in the bell, and its loop is 80 to 5,000 mm long. No horn has a valve in its bell.
- A stroke makes a valve only if it began as a loop, and then just the one, where it began.
- Adding or removing a valve changes nothing else in the horn, keeps the other valves in order, and changes no length or note that's played without it.

**Limits.** A valve that the chart pressed stays down for the keys. Each click on a × removes a valve, even in a double click.

### The slide

The slide is the hairpin that can come out furthest, up to 250 mm. The Slide control and a tune's row both give how far out it is, as in "173 mm out".

A slide is offered only where two stretches run parallel into a bend. Each candidate is checked against this rule, and it's proved that no horn's slide breaks it:
- It has two legs of 70 to 250 mm, with at most 320 mm of bend between them, and is clear of the bell.
- Each leg stays within 10° of one direction or its opposite, and on average they're within 8° of parallel.
- The legs meet the bend within 15 mm of abreast, and are at least 18 mm apart at each distance from it.
- The bend is one U. It bulges or turns back by 60° at most, and never touches or crosses itself, since places that are 25 mm apart along it are at least 18 mm apart.

These distances are between the middles of the tubing, at its 5 mm steps, and come from a table of cosines. It's only tested that the table agrees with the picture, that a hairpin does get a slide, and which one is chosen.

**Limits.** A drag from the silver tubing adds a valve, and doesn't move the slide. A canceled drag of the handle leaves the slide where it was dragged.

### Pulling the bell

These are proved:
- A pull only adds to the end of the tube, and keeps the flare and the valves. If it adds nothing, it changes nothing.
- The horn keeps the same slide, unless that's in and a hairpin with more travel takes over.
- A pull never raises a note, whichever valves are down and wherever the slide is, during the pull or after it. If another hairpin takes over, that's proved only for notes with the slide in.
- A pull lowers each of those notes if it's at least 4 mm, plus 1 mm for every 30 mm that the valves and slide are adding.

It's only tested that a shorter pull lowers each note, and that a better slide, or a horn's first, appears as soon as the growing tube offers it, even in the middle of a stroke.

After a pull or a trim, a valve or a slide goes on sounding at the share of the tube where it was fitted, and keeps its width, as the unrolled picture shows. Otherwise a longer tube could give a higher note. So two horns of the same shape can sound different with a valve down or the slide out.

### Trimming

These are proved:
- A trim takes exactly its length from the tube's end, and keeps the line that's left, the mouthpiece, the flare, the valves and the slide.
- It's refused exactly when it would leave less than 400 mm, or a valve or the slide in the bell. It then changes nothing, and the reason that it gives is true.
- Whatever is held, the air's way is shorter by just that length, and no note is flatter. Every note is sharper if the trim is at least 4 mm, plus 1 mm for every 30 mm that the valves and slide are adding.

It's only tested that a smaller trim sharpens each note, and that the page shows a refusal's reason.

Through a trim, the valves stay down, the slide stays out, and a held note goes on. A stroke is abandoned first, even if the trim is then refused. But a refused trim doesn't stop Listen or start a tune over.

### Undo, saving and links

Undo goes up to a hundred steps back. Changes of flare in a row are one step. Each trim is one step, and undoing it brings back exactly the horn that you had, with all its notes. Ctrl+Z during a stroke abandons it, and also undoes the change before it.

The browser keeps the horn and its steps of Undo, but not Redo. So a reload loses no horn that Undo could have brought back, except in these cases:
- A damaged step is dropped.
- If room is short, the horn is saved first, and then each step that still fits, from the latest back.
- With several tabs open, only the horn and the steps of the tab that was changed last are kept. Undo there brings back the horn that it replaced. If another tab has changed the horn since your last change, your first Undo gives that tab's horn, and the second takes your change back.
- Opening a link saves nothing until the next change. So a friend's horn that's only been looked at is kept by its link alone, and may be gone once you open another.

A link that's cut short is refused, unless it's an older one that doesn't give its size.

### Tunes

**Fitting.** A note is playable if the horn sounds it within 30 cents, as the chart rounds them, with any valves and the slide at any whole millimeter. The whole tune moves to where the fewest pitches are missing. Any change to the horn fits the tune again and starts it over, even a stroke that's then abandoned. The tune isn't saved, linked or undone.

It's proved that the way worked out for each note plays it, that no playable note is called missing, and that the count of missing pitches is right. It's also proved that no other move leaves fewer, up to 227 semitones each way, which is beyond any horn. That the page shows what was worked out is only tested.

Ties between moves go to the fewest pitches that need the slide, then the smallest move, then the downward one. Between ways to play a note, the slide in comes first, then the fewest cents off, then the least slide, then the chart's leftmost.

**Playing along.** The tune moves on when you sound its next note, in any way. It's proved that the right note moves it on by one, that a wrong note or the same note in the same breath changes nothing, and that just the missing notes are skipped. Telling one breath from the next is only tested. A new breath is a new press, or a jump to the note with the pointer. A key that's held through a wrong note, a change of valves or a change of horn is still the same breath.

**Limit.** The ring that marks the slide's place for a note can be outside the picture.

**Listening.** Listen plays missing notes as rests. It stops at a second click, or when you blow, choose another tune, change the horn, play a call or leave the window. It ends a note that you're holding, and clicks on the valves and moves of the slide do nothing until it's over. They then go back to where you had them.

**The valve on offer.** When notes are missing, the page picks one place for a valve, where any loop would fit in the picture. That's clear of the slide's whole travel, the bell, the mouthpiece and the other valves. Of the loops from 80 to 1,000 mm there, in steps of 5 mm, it offers the one that leaves the fewest pitches missing. Ties go to the fewest cents off, summed over the playable pitches, and then to the shortest. There's no room if the horn has three valves, or no clear place. Nothing is offered in the middle of a stroke or a drag of the flare. Accepting the valve is one step of Undo.

It's proved that the valve adds exactly the length offered, leaves exactly as many pitches missing as promised, which is fewer than now, and can't be accepted for another horn or tune. It's only tested that it's the best loop, and that none helps when the page says so.

### The cattle

Each cow has her own note, in any octave. It's proved that while she hears any note she never moves away, and comes closer until she's as near as she dares. It's also proved that only her own note calls her past there, that holding it for 450 ms does so, and that she then keeps coming until she's home. It's only tested that she hears the note that's playing for as long as it's held, and that she drifts back to graze.

### The picture

A slide's handle can always be seen and reached. As the slide comes out, the horn moves over just enough to keep it in the picture, and shrinks if moving would push its other end out. The same goes for other tubing that would be outside, such as a bell that was pulled while the horn had moved over. The horn holds still during a stroke. The count of cows moves to the bottom corner rather than cover the handle.

A cow's letter is in front of the horn, and clicks and strokes go through it. Only the handle, which is in front of every other part, and its ring for a tune are in front of the letter.

A press on tubing that you can see never pulls the bell, unless it's the bell's own. The bell takes a press wherever it's drawn, even where its mouth covers other tubing. A near miss goes to whichever is nearer, and the clear sky just around the mouth pulls the bell too.

### Touch and keys

In any window of at least 320 pixels each way, the whole picture fits. A finger on the picture draws, and one on the chart blows, but a band at least 44 pixels across always scrolls the page. On a phone on its side, that's beside them. Any part of a bell that sticks out of the picture scrolls too.

Scrolling never changes your horn. If the browser takes over a touch on Flare or Slide, for any reason, they go back to how they were, with nothing saved and no step of Undo. But a touch that had moved Flare still stops Listen and starts a tune over. The tests only emulate touch.

**Limits.** Keys go by their place on a US keyboard, whatever is printed on them. A second finger may not work a valve or count as a new breath, and still trims if it slides off the button.

### Sound

The sound needs https or localhost, and is loaded at a visit's first click, touch or key. If it can't be loaded, the page says so, and mentions https only if the address is the cause. It tries again at the next note, Listen or call, and when the browser sees the connection come back.

**Limits.** On a phone, the first touch only wakes the sound. The first note after the server was down can start late.

## The code

- site/src/rules has the horn, its acoustics, the tunes and the herd, with no vars or views. Start with horn.stet and horn_proofs.stet, and for tunes with compass.stet, fit.stet and offer.stet.
- site/src/sound is the synthesizer, which runs on the audio thread.
- site/src/state has what the page knows, and its handlers, and site/src/views draws it. Tunes are fitted and valves are looked for in a worker, or on the page's own thread if the worker can't be loaded.
- The page's tests are in site/src, with a file for each subject, such as bell.tests and undo.tests. A rule's tests are beside its code.
- The scripts in test/ drive the built page in Chromium, and listen to it.

The page uses Stet's look, icons, toasts, tooltips, shortcuts and undo. The chart isn't an extra/data_table, since it's a pad whose rows must stay evenly spaced and in order. Held keys don't use widgets/shortcuts, which doesn't report a key being let go. The picture isn't an extra/zoomable, since a drag draws and doesn't pan. The tunes aren't a select or a menu, where the keys that blow would pick one by its first letter.
