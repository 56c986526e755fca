# Reviews

## 2027-01-09, of 250e47e

### What I tried

All of it through the page, in Chromium:

- Setting photos aside from each place, twice, with Undo, in two tabs and in a tab that hasn't heard, and then editing them, pasting their rows and adding their pictures again.
- Pasted sheets with quotes, repeated rows and namesakes. Bad years and lead-ins in the forms, keys behind a dialog, damaged files, full storage, and 300 random steps.
- An hour of music at 40 and at 240 beats a minute. 800 relatives and 1,500 photos, which took 11 s to import, swap and add slides for.
- The proved rules: 156 random swaps, added slides, sorts, evenings out, removed songs and photos set aside or brought back, in shows of up to three songs and nearly an hour. The page saved just what the rules give.

I didn't listen to the sound.

### Bugs, worst first

**1. Ditto marks in pasted cells run two rows together, and lose a relative or a photo without a word.**

In a new show, paste this under **Import relatives**, with a tab for each `→`:

    Name→Household
    Ann Lee→Leeds
    Bob Lee→"
    Cy Lee→"
    Di Ward→York

- *Right:* four relatives, or a refusal. README.md says "No cell is dropped without a word".
- *Seen:* "Added 3 relatives." Cy Lee isn't in the family, and so is on none of the lists of who's missing. Bob Lee lives in a new household called "Cy Lee".

Photos go the same way. With Ann, Bob and Cy in the family, paste:

    Caption→Date→People
    Picnic→1962→Ann
    "→1962→Bob
    "→1962→Cy

It says "Added 2 photos." The second is called "1962 Bob" and has only Cy, and Bob is listed as "In no photo". A caption of `"Say cheese` with `The pike, 30"` in the next row also makes one photo of two.

**2. Someone with exactly a good look is called "Only glimpsed".**

List three photos of the same six people. Choose 3 bars of the music box at 120, add all three photos to the show, and press "Even out". Each slide lasts 2 s.

- *Right:* everyone is "Seen", with 1.0 s. Each has a sixth of 6 s, and README.md says that only under a second is a glimpse.
- *Seen:* all six are "Only glimpsed", with "0.9 s". **Swaps** says "They get less than 1.0 s each", and advises a longer slide.

One slide can do it too. A photo of four people that fills 3 bars at 180 is README.md's own example of four seconds among four. The page says "3.9 s" and "0.9 s each for 4 people", and all four are "Only glimpsed".

**3. A double click on "Set this photo aside" sets two photos aside.**

In the example, go to slide 5, "Grace and Emeka's garden", and double-click that button under the slide.

- *Right:* that photo alone is set aside, as it is by a double click on a suggestion's button. The organizer never chose another.
- *Seen:* slide 4, "Christmas at Ruth's", also leaves the show and is set aside, with no message, so no swap will offer it again. "Take this slide out" likewise takes out both.

### For the owner to decide

I saw each of these. README.md allows or names them, but they could hurt.

1. **Should a photo that's set aside come back as a copy?** Import Porch (1960, Ann) and Blurry (1962, Ann and Di), and put Porch in the show. Set Blurry aside, correct its date to 1962-07, and paste the same sheet again. A second Blurry is listed as unused, and "Swap until none would help" puts it in the show. The ticket says that neither editing it nor pasting its row again brings it back, and this is one after the other.
2. **Should adding a slide say who loses a good look?** With a slide of four people for 4 s and one of a fifth for 2 s, press "Add slides for those left out" for a sixth. All four fall to a glimpse, and the message is only "Added 1 slide, with beats from the longest." "Add to show" does the same, and says nothing. Swaps, moves and sorts all warn.
3. **Should a swap be refused once its suggestion is out of date?** It's refused only if it's no longer safe. Ann is alone on slide 1 for 2 s, and one of four on slide 2 for 4 s. Another tab moves the cut 2 s later, and this tab doesn't hear. "Swap" for slide 1 is still made, and leaves Ann 0.5 s, though neither the suggestion nor a message says so. README.md said that a stale swap is refused, and I've corrected that.
4. **May a run of swaps trade someone's own slide for a place in a crowd?** One swap may not, but "Swap until none would help" took someone from 4 s alone to 0.5 s among eight, in two swaps. It warns afterward.
5. **Should a sheet say when it takes two rows for one person?** Two rows of John Lee, in one household and with no year, add one relative. Only the count in the message shows it.
6. **Should a show that can't be read be offered for download?** The page opens the example, and "Delete unused pictures and music" then deletes that show's pictures, with only its usual question.
7. **Should more places tell the Toms apart?** With five Toms in the family, setting a slide aside says "That was the only slide with Ann, Tom and Sue." Also, a title counts as a first name, so Dr. Sue Ward is suggested as "Brings in Dr."
