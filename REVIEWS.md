# Reviews

## 2027-01-09, of 250e47e

### What I tried

All of it through the page, in Chromium:

- Setting photos aside from each place, twice, with Undo, in two tabs and in a tab that hasn't heard, and then editing them, pasting their rows and adding their pictures again.
- Pasted sheets with quotes, repeated rows and namesakes. Bad years and lead-ins in the forms, keys behind a dialog, damaged files, full storage, and 300 random steps.
- An hour of music at 40 and at 240 beats a minute. 800 relatives and 1,500 photos, which took 11 s to import, swap and add slides for.
- The proved rules: 156 random swaps, added slides, sorts, evenings out, removed songs and photos set aside or brought back, in shows of up to three songs and nearly an hour. The page saved just what the rules give.

I didn't listen to the sound.

### Bugs, worst first

**1. Ditto marks in pasted cells run two rows together, and lose a relative or a photo without a word.**

In a new show, paste this under **Import relatives**, with a tab for each `→`:

    Name→Household
    Ann Lee→Leeds
    Bob Lee→"
    Cy Lee→"
    Di Ward→York

- *Right:* four relatives, or a refusal. README.md says "No cell is dropped without a word".
- *Seen:* "Added 3 relatives." Cy Lee isn't in the family, and so is on none of the lists of who's missing. Bob Lee lives in a new household called "Cy Lee".

Photos go the same way. With Ann, Bob and Cy in the family, paste:

    Caption→Date→People
    Picnic→1962→Ann
    "→1962→Bob
    "→1962→Cy

It says "Added 2 photos." The second is called "1962 Bob" and has only Cy, and Bob is listed as "In no photo". A caption of `"Say cheese` with `The pike, 30"` in the next row also makes one photo of two.

**2. Someone with exactly a good look is called "Only glimpsed".**

List three photos of the same six people. Choose 3 bars of the music box at 120, add all three photos to the show, and press "Even out". Each slide lasts 2 s.

- *Right:* everyone is "Seen", with 1.0 s. Each has a sixth of 6 s, and README.md says that only under a second is a glimpse.
- *Seen:* all six are "Only glimpsed", with "0.9 s". **Swaps** says "They get less than 1.0 s each", and advises a longer slide.

One slide can do it too. A photo of four people that fills 3 bars at 180 is README.md's own example of four seconds among four. The page says "3.9 s" and "0.9 s each for 4 people", and all four are "Only glimpsed".

**3. A double click on "Set this photo aside" sets two photos aside.**

In the example, go to slide 5, "Grace and Emeka's garden", and double-click that button under the slide.

- *Right:* that photo alone is set aside, as it is by a double click on a suggestion's button. The organizer never chose another.
- *Seen:* slide 4, "Christmas at Ruth's", also leaves the show and is set aside, with no message, so no swap will offer it again. "Take this slide out" likewise takes out both.

### For the owner to decide

I saw each of these. README.md allows or names them, but they could hurt.

1. **Should a photo that's set aside come back as a copy?** Import Porch (1960, Ann) and Blurry (1962, Ann and Di), and put Porch in the show. Set Blurry aside, correct its date to 1962-07, and paste the same sheet again. A second Blurry is listed as unused, and "Swap until none would help" puts it in the show. The ticket says that neither editing it nor pasting its row again brings it back, and this is one after the other.
2. **Should adding a slide say who loses a good look?** With a slide of four people for 4 s and one of a fifth for 2 s, press "Add slides for those left out" for a sixth. All four fall to a glimpse, and the message is only "Added 1 slide, with beats from the longest." "Add to show" does the same, and says nothing. Swaps, moves and sorts all warn.
3. **Should a swap be refused once its suggestion is out of date?** It's refused only if it's no longer safe. Ann is alone on slide 1 for 2 s, and one of four on slide 2 for 4 s. Another tab moves the cut 2 s later, and this tab doesn't hear. "Swap" for slide 1 is still made, and leaves Ann 0.5 s, though neither the suggestion nor a message says so. README.md said that a stale swap is refused, and I've corrected that.
4. **May a run of swaps trade someone's own slide for a place in a crowd?** One swap may not, but "Swap until none would help" took someone from 4 s alone to 0.5 s among eight, in two swaps. It warns afterward.
5. **Should a sheet say when it takes two rows for one person?** Two rows of John Lee, in one household and with no year, add one relative. Only the count in the message shows it.
6. **Should a show that can't be read be offered for download?** The page opens the example, and "Delete unused pictures and music" then deletes that show's pictures, with only its usual question.
7. **Should more places tell the Toms apart?** With five Toms in the family, setting a slide aside says "That was the only slide with Ann, Tom and Sue." Also, a title counts as a first name, so Dr. Sue Ward is suggested as "Brings in Dr."

## 2027-01-09, a second review, of cbf773f

The code is the same as above, so those bugs and questions still stand.

### What I tried

What the first review left, on the release build in Chromium:

- Pictures: see-through, turned on their side, and 200 of 12 megapixels at once (46 s). Reloading or opening another show while they're added, and restoring pictures and recordings in a fresh browser.
- Made-up drumming at 24 tempos from 45 to 220, each in three ways, and a recording of 58 minutes. In a show of four songs, the cuts came when the cut list says, and about 0.1 s before the sound that was cued. I didn't listen either.
- Presenting, the enlarged chart, and dragging cards and cuts, with cuts also zoomed, scrolled and while playing. With 454 relatives and 900 photos, it played at about 50 frames a second.
- Replacing a show and getting it back, the search boxes, "People to add", and CSV files with other separators, line ends and encodings.

### Bugs, worst first

**1. A replaced show is lost for good, while the page's promise to bring it back still stands.**

In the example, press "Even out", so that it's your own work. Choose **File → Start a new show**. The page says "Undo brings it back until you close this tab." Press "Replace", keep the tab open, and do any one of these:

- Reload the page.
- Change the title in a second tab.
- Make 200 edits to the new show. I pinned and unpinned a slide.

Then press Undo as often as it allows.

- *Right:* the old show comes back, since the organizer agreed to replace it on that promise. Or else the question says what really ends it. README.md names none of these limits.
- *Seen:* Undo is disabled, at once or after 200 steps, and the new show is still there. Nothing says that the old one has gone, with its family, photos and cuts.

**2. A dark drawing on a see-through background becomes a black slide.**

Under **Photos**, use "Add pictures" on a PNG of black lines on a transparent background, as a family tree or a crest is often saved. Add it to the show.

- *Right:* the drawing can be seen, or the page says that it can't show the file.
- *Seen:* "Listed", as for any picture. Its thumbnail, its card and its slide are solid black, with no trace of the lines.

**3. Pictures that are still being added go into the wrong show, or vanish.**

In a new show, use "Add pictures" on 60 JPEGs of 4000 by 3000. Nothing is listed until all are read, at about four a second. A second later, **Open** a saved show of 28 photos, and press "Replace".

- *Right:* the show that was opened has its own 28 photos. The pictures were chosen for the other one.
- *Seen:* some seconds later it has 88.

Or reload five seconds in. The browser doesn't ask first, as it does for an open form, and none of the 60 is listed afterward.

**4. Searching Photos for the date that a row shows finds nothing.**

List a photo dated 1962-07-04. Its row reads "July 4, 1962". Type that, or just "July", in the search box under **Photos**.

- *Right:* the row is found, as it is by "1962", its caption or its people.
- *Seen:* no rows.

### For the owner to decide

I saw each of these. README.md allows them or is silent, but they could hurt.

1. **Should the page say when pictures are missing?** Open a saved show in another browser. Missing recordings are named, but missing pictures silently become placeholder cards, and a photo's form doesn't name the file that it wants. On a borrowed laptop, one that was left behind could go unnoticed until the reunion.
2. **May a guessed tempo be two thirds of the real one?** Three minutes of a drum at 170, with a hi-hat half as loud between beats, is guessed as 113.33. With a louder hi-hat, 132, 150 and 180 give 88, 100 and 120. Every other line of the grid is then between two beats. README.md warns only of half or twice, and the form just says to correct it "if the cuts feel off".
3. **Should a long caption wrap?** Presented at 1920 by 1080 beside a full date, "Grandma Ruth and Grandpa Walter on the porch, the morning that Tom left for the Navy" stops at "porch, the …". The second line is empty, since this photo lists nobody.
4. **Should an old sheet bring back someone who has moved?** Import Ann Lee and Bob Lee of Leeds, move Bob to another household under **Family**, and paste the sheet again. It says "Added 1 relative." The second Bob is listed as "In no photo", though Bob is in one.
5. **Should "People to add" understand years of death?** `May Ward 1920 – 1999` adds someone called "May Ward 1920 –", born in 1999, and `Ed Ward d. 1987` adds "Ed Ward d.", born in 1987.
6. **Should Save ask about a name that's typed but not picked?** Type "Orla" under "Who's in it" in the example, and click Save. The form closes, and she isn't in the photo.
