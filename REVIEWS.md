# Reviews

## 2027-01-08, at 4c4676d

Two bugs, both small. No panic, wrong pattern piece or name that a link changed was found.

### Bugs

**1. Swinging the stand to and fro by hand is reported as a stop.**
- Input: open the page with reduced motion on, so that the stand starts still. Press on the stage, and without pausing or letting go, move the pointer 150 pixels to each side and back every 2 seconds, for 10 seconds.
- Right answer: "Wound on after a stop" reads "–" for both skirts. README.md says "Turning back through a standstill, by Reverse or by hand, isn't a stop."
- What it did: it read "0°" for both, in 6 runs of 6, three with a smooth swing and three at a steady speed with sharp turns. With other widths and rhythms it gave a figure in 8 runs of 11. One of those, 200 pixels each way every 4 seconds, gave Swing "23°" and Ballroom "0°". The pointer was moved about every 10 ms, in real time.

**2. A reload just after dragging a slider brings back a value from the middle of the drag.**
- Input: open the page with no link. Drag Waist from its left end to 128 cm, in about 60 moves over 2.5 seconds. Let go, and reload within 0.4 seconds.
- Right answer: 128 cm. README.md says that the skirts and the size are in the address, "so a reload or a link brings them back".
- What it did: Waist and Hips came back as 113, 124, 125 or 126 cm, with no message, in 4 runs of 5. Likewise, a tier's Length that was dragged to and fro for 6 seconds and left at 42 cm came back as 24 cm, after a wait of 0.3 seconds.
- Nothing was lost after a drag of 45 moves or fewer, after a wait of 0.6 seconds or more, or by Copy link.

### For the owner to decide

- **Should two names that look the same get "(left)" and "(right)"?** README.md names this gap. `?left_name=Gala&right_name=Gala%E2%80%8B` shows "Gala" under both forms, since the second ends in an invisible character, as pasted text can. A name of just that character leaves its skirt with no visible name.
- **Should a piece's instructions give its side length?** README.md says that length is measured down the middle, but the page doesn't. `?left=4-denim-lace-jade-solid-trumpet.112.40&size=50.69.125` says "112 cm long", which should clear the floor by 13 cm, and its side seams come within 3 cm of it. A dressmaker who sees only the link isn't told.
- **Is this acceptable with an input method?** README.md says that those have no test. In Chromium's simulated one, start a word, "chun", at the front of "Midsummer night waltz in", move the caret to that word's start, and click the other tab. The name becomes "chunMidsummer night walt", losing its end. With the caret left at the word's end, the name is kept, as it should be.
- **Should changing tabs always clear the outline when one skirt is shown?** README.md says so. If both forms have the same cut, as in `?right=4-cotton-ribbon-jade-solid-circle.62.100`, it stays. Its figures are right for that cut, so it does no harm.

### What was tried

The built page, in Chromium, with real pointer and key events:
- 200 random skirts at random and extreme sizes, against a separate model of README.md's rules. Every piece, "Taken up by" and "Pattern allows" agreed.
- 17 odd names through a reload and a copied link, with emoji, flags, Arabic, Devanagari and control characters. Also a 25th character, two offers of Undo at once, Back after each, and damaged links, one of them with a name of 50,000 letters.
- The tiers' sliders through costumes, taking up, adding, removing and Back. Letting go of a swipe off the stage, and the widest names at 320 pixels.

The cloth, in a native build: 600 cuts (the costumes, and random ones at random sizes), each flicked, run at top speed and sewn in mid-spin, and then stopped dead. All came to hang within 8 seconds, stayed above the turntable and kept within "Pattern allows". No stitch of a seam stretched by 13%.

Not tried: a real phone, touch, a real input method, or any browser but Chromium.
