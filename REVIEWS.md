# Reviews

## 2027-01-08, at f134a4f

A second look, at what the review below didn't try. One wrong figure, and two small bugs. The code hasn't changed since that review, so its two bugs still stand.

### Bugs

**1. Pressing and holding the stage gives a short skirt far too little "Wound on after a stop".**
- Input: with reduced motion on, open `?left=4-cotton-plain-jade-solid-circle.25.100&right=4-cotton-plain-jade-solid-gore.45.100`. Press Keep spinning, and wait 3 seconds. Press on the stage, hold still for half a second or more, and let go.
- Right answer: about 85° for the left skirt. README.md says that the figure is "the furthest that a hem has run on past its waist while the stand was at rest", and that pressing on the stage stops it. Stop dead gives 89°, and a quick click gives 88°. In a native run with 8 panels, the hem was 84° past the waist with the held stand at rest, and the figure was 17°.
- What it did: it read 16° or 17°, in 6 runs of 6, beside 90° or 91° for the right skirt. So two skirts that wrap alike are shown as five times apart. After Flick, it read 10° where Stop dead gives 61°.
- Straight skirts of 35 and 40 cm (`rectangle.35.100` and `rectangle.40.100`) read 3° and 2°, where Stop dead gives 48° and 49°. The ten costumes at the standard size weren't affected, nor was any cut of 50 cm or more that I tried.

**2. Changing the motor's speed just after Reverse cancels the Reverse.**
- Input: press Keep spinning, let it reach 70 rpm, and turn on Slow motion. Press Reverse, and a second later, click the speed slider at 95.
- Right answer: the stand turns back, and runs the other way at 95 rpm. The slider chooses only a speed.
- What it did: it slowed to 30 rpm, and then sped up to 95 the old way, without ever turning back. That happened in 4 runs of 4: after 1 or 1.5 seconds in slow motion, and after 0.3 seconds without it.

**3. Undo and Redo from the keyboard can lose or garble a name.**
- Input: type "Spring gala" in Name, select it all, paste "Midsummer night waltz in blue", and press Ctrl+Z.
- Right answer: "Spring gala", as it is after a paste of 24 characters or fewer.
- What it did: the name stayed "Midsummer night waltz in", and a second Ctrl+Z didn't help. Ctrl+Shift+Z then left all 29 characters in the box, though README.md says that a 25th isn't taken.
- Likewise, type "Spring gala", choose Tango, and press Ctrl+Z and then Ctrl+Shift+Z. The skirt is now called "Spring galaSpring gala".

### For the owner to decide

- **Should a look at another browser tab count as leaving the Name box?** Type "Spring ", go to another tab, come back, and type or paste "gala". The name is "Springgala".
- **Should a stand that runs down report how far the hem is ahead as it stops?** Left to run down from about 95 rpm, Dervish reads 4°, though its hem is 12° past its waist with the stand at rest. Prairie reads 0° for 4°. These are from a native run.
- **Should a straight skirt be said to "bell out"?** `?left=8-cotton-plain-jade-solid-rectangle.60.100` is, at 70 rpm, though it's a tube that goes only from 28 to 32 cm wide.
- **Should the colors show in a high-contrast theme?** With forced colors on, the five Color buttons that aren't chosen are blank, and the bars under the forms are gone.

### What was tried

The built page, in Chromium:
- Emulated touch, at a phone's size: swipes, taps, two fingers, and scrolling from the stage with the motor on.
- The picture: 72 random cuts at extreme sizes, hanging, spinning and wound up, and from all three seats in mid-spin. None was cut off by the stage's edge, or was wider than "Pattern allows".
- The same flick and stop at 10, 30, 60 and 144 frames a second, and in slow motion. The figures agreed to within a degree.
- Windows from 1 to 7680 pixels wide, printing, a refused clipboard, links with broken escapes or repeated keys, and adding and removing tiers by keyboard.
- 800 changes of Show both, and then three minutes of spinning. Nothing panicked, and the cloth's memory stayed at 28 MB or less.
- A costume or Back straight after a long drag. Back was always right. Forward once gave 127 cm for 128, which looks like bug 2 of the review below.

In a native build, "Wound on after a stop" was compared with the hem's own twist: the costumes through seven kinds of spin and stop, and 38 cuts stopped by the brake and by hand.

Not tried: a real phone, a screen reader, a real input method, or any browser but Chromium.

## 2027-01-08, at 4c4676d

Two bugs, both small. No panic, wrong pattern piece or name that a link changed was found.

### Bugs

**1. Swinging the stand to and fro by hand is reported as a stop.**
- Input: open the page with reduced motion on, so that the stand starts still. Press on the stage, and without pausing or letting go, move the pointer 150 pixels to each side and back every 2 seconds, for 10 seconds.
- Right answer: "Wound on after a stop" reads "–" for both skirts. README.md says "Turning back through a standstill, by Reverse or by hand, isn't a stop."
- What it did: it read "0°" for both, in 6 runs of 6, three with a smooth swing and three at a steady speed with sharp turns. With other widths and rhythms it gave a figure in 8 runs of 11. One of those, 200 pixels each way every 4 seconds, gave Swing "23°" and Ballroom "0°". The pointer was moved about every 10 ms, in real time.

**2. A reload just after dragging a slider brings back a value from the middle of the drag.**
- Input: open the page with no link. Drag Waist from its left end to 128 cm, in about 60 moves over 2.5 seconds. Let go, and reload within 0.4 seconds.
- Right answer: 128 cm. README.md says that the skirts and the size are in the address, "so a reload or a link brings them back".
- What it did: Waist and Hips came back as 113, 124, 125 or 126 cm, with no message, in 4 runs of 5. Likewise, a tier's Length that was dragged to and fro for 6 seconds and left at 42 cm came back as 24 cm, after a wait of 0.3 seconds.
- Nothing was lost after a drag of 45 moves or fewer, after a wait of 0.6 seconds or more, or by Copy link.

### For the owner to decide

- **Should two names that look the same get "(left)" and "(right)"?** README.md names this gap. `?left_name=Gala&right_name=Gala%E2%80%8B` shows "Gala" under both forms, since the second ends in an invisible character, as pasted text can. A name of just that character leaves its skirt with no visible name.
- **Should a piece's instructions give its side length?** README.md says that length is measured down the middle, but the page doesn't. `?left=4-denim-lace-jade-solid-trumpet.112.40&size=50.69.125` says "112 cm long", which should clear the floor by 13 cm, and its side seams come within 3 cm of it. A dressmaker who sees only the link isn't told.
- **Is this acceptable with an input method?** README.md says that those have no test. In Chromium's simulated one, start a word, "chun", at the front of "Midsummer night waltz in", move the caret to that word's start, and click the other tab. The name becomes "chunMidsummer night walt", losing its end. With the caret left at the word's end, the name is kept, as it should be.
- **Should changing tabs always clear the outline when one skirt is shown?** README.md says so. If both forms have the same cut, as in `?right=4-cotton-ribbon-jade-solid-circle.62.100`, it stays. Its figures are right for that cut, so it does no harm.

### What was tried

The built page, in Chromium, with real pointer and key events:
- 200 random skirts at random and extreme sizes, against a separate model of README.md's rules. Every piece, "Taken up by" and "Pattern allows" agreed.
- 17 odd names through a reload and a copied link, with emoji, flags, Arabic, Devanagari and control characters. Also a 25th character, two offers of Undo at once, Back after each, and damaged links, one of them with a name of 50,000 letters.
- The tiers' sliders through costumes, taking up, adding, removing and Back. Letting go of a swipe off the stage, and the widest names at 320 pixels.

The cloth, in a native build: 600 cuts (the costumes, and random ones at random sizes), each flicked, run at top speed and sewn in mid-spin, and then stopped dead. All came to hang within 8 seconds, stayed above the turntable and kept within "Pattern allows". No stitch of a seam stretched by 13%.

Not tried: a real phone, touch, a real input method, or any browser but Chromium.
