# Everyone in the Slideshow

This is an editor for a family reunion's slideshow, where every relative will be looking for their own household. It cuts photos to the beat, measures each relative's time on screen, and suggests swaps that bring in whoever was overlooked without making the show any longer. It's a web page with no server, and everything stays in the browser.

## Running it

The page is written in Stet, whose pages are experimental, and it has only been tried in Chromium. Run these commands in the project's folder:

    stet run --watch    # serves it at http://127.0.0.1:8080 (needs Node 22.15 or later)
    stet test           # runs the tests, some of which need Chromium
    stet prove          # proves the claims
    stet release        # writes the site to site/dist

## Making a show

The page opens on a made-up family. These steps make a small show of your own.

1. Choose **File → Start a new show**. If you've already changed the show, the page asks first, so press **Replace**.
2. Under **Family**, press **Import relatives**, paste this sheet, and press **Import**. The page says "Added 4 relatives."

   ```
   Name,Household
   Ann Lee,Leeds
   Bob Lee,Leeds
   Cy Ward,York
   Di Ward,York
   ```

3. Under **Photos**, press **Import photos**, paste this sheet, and press **Import**. The page says "Added 2 photos."

   ```
   Caption,Date,People
   Porch,1962,Ann
   Lake,1970,Ann; Bob; Cy
   ```

4. In Porch's row, press **Add to show**. It's the only slide, so it fills the music, and under it the page says "Slide 1 of 1 · 57.6 s".
5. Open **Swaps**. "Left out" has "Leeds: Bob" and "York: Cy", and "In no photo" has "York: Di". The one suggestion says "Brings in Bob and Cy".
6. Press **Swap**. Lake takes Porch's place, which is safe because Ann is in both, and the page says "19.2 s each for 3 people". The family chart says "3 of 4 relatives and 2 of 2 households so far".

For a real show, paste cells straight from your spreadsheets, or use the forms under **Family** and **Photos**. A photo has a placeholder card until you give it a picture. Press the song's name to choose the music. Then drag the cards into order, drag the cuts between them, and pin the photos that have to stay.

As the show plays, each household in the chart is a house, and each relative is a window that lights as they're seen. Click a window or a roof to follow it through the show. **Enlarge** fills the browser's window with the chart, and Escape goes back. When you're done, **Present** the show, or choose **File → Download the cut list** for a video editor. `?` lists the keys.

## What's proved, and what's only tested

These main rules are proved for every show that the page can make:

- **Every cut falls on a beat of the song that's playing, and the slides fill all the songs exactly.** Each slide lasts at least a beat, the first starts with the first song and the last ends with the last.
- **Crowded pictures count for less.** A person's time is the sum of their equal shares of the slides that they're on, so four seconds among four people count as one second each.
- **A suggested swap never removes a pinned photo or anyone's only appearance, and it moves no cut.** That holds for a whole run of swaps too.
- **People who are in none of the photos are told apart** from those whose photos are all set aside, from those who are left out though they're in an unused photo, and from those in the show.

More is proved about slides, songs, screen time, swaps, photos that are set aside and sheets. Each of those has a section below, which gives its proved rules first. The proofs about edits don't cover Undo, Redo or replacing a show, which change the whole of it.

Two things are checked as the page runs. A spelling that a refused sheet suggests is looked up before it's offered. A saved show is refused as damaged if its slides don't fill its music in whole beats, if a photo is shown twice, if a slide's photo is deleted or set aside, or if a photo lists someone who isn't in the family.

Everything else is only tested:

- Tests read back what the page draws and downloads, and compare it with answers that were worked out by hand. That's the only check that the page gives the proved rules the right show, people and playhead. One test has 400 relatives and 500 photos.
- Dragging, the forms, the messages, Undo, saving, pictures and recordings are tested through the page. Each form's edits are overlapped with every other's in two tabs, and replacing a show is tried in random runs and with a full browser.
- Splitting a sheet into cells, reading its dates, finding whom a name means and what people are called are tested, mostly on generated sheets and families. Matching a sheet's rows to relatives is compared with a plain model, and so is where a corrected song's own cuts land.
- Where the rules leave the page a choice, tests check what it chooses. That covers which slide a photo is offered for, the order of suggestions that have as many new households, and which photos "Add slides" takes.
- Finding a recording's beat has been tried only on synthetic drumming. The tests check which songs are cued from where, but nothing has checked what they sound like, or how closely a real speaker keeps time with the slides.

## Slides

These rules are proved:

- No photo is shown twice, no slide shows a deleted photo, and no photo lists someone who has left the family.
- **A pinned slide stays in the show until it's unpinned,** so it can't be taken out, set aside or deleted. Any other photo can be deleted.
- Only a few edits by hand can drop someone from the show: taking out, setting aside, editing or deleting a photo, or removing a relative or a household. Other edits may still cut someone to a glimpse.
- Moving a slide or sorting by date keeps every slide and its beats, and a sort leaves them in order of date, with the undated last.
- Taking out or deleting a photo keeps every other slide, in order. Only a neighbor's length changes.
- Moving a cut changes only the two slides beside it, and by just the distance asked if both have room. That, "Even out" and adding a slide all keep the other slides in order.
- Removing a relative or a household keeps the slides, every other relative, and every photo with its caption, date, picture, pin and other people.

These are tested:

- A new slide goes before the first one that was taken later, and a sort keeps photos of one date in order. A show with no slides is one title card.
- When a slide is taken out, set aside or deleted, the page says who has lost their place. A pinned photo can still be edited, and its form says why it can't be deleted.
- A double click on a button that takes a slide out or sets a photo aside acts once. Two separate clicks act twice.
- A card that's wider than its picture shows all of it, at its start. A narrower one crops it.

## Songs

The music is a list of songs, each of which is the built-in music box or a recording. Its form adds, edits, moves and removes them. Changing a song's tempo, first beat, length or recording is called correcting it.

These rules are proved:

- There's always a song, and an hour at most in all.
- **Correcting one song moves no cut off its beat in any other song.** Every cut stays in its own song, and one on a song's first beat stays there. A correction is refused just when more slides start in a song than it would have beats.
- **Adding, removing or moving a song stretches the whole show.** Each cut goes to the beat nearest to the same fraction of the whole length, the earlier on a tie, or as near to it as leaves every slide a beat. That's refused just when there would be fewer beats than slides. With several songs, "Even out" does likewise with equal shares of the length.
- No change to the songs drops, adds or reorders a slide, or unpins one. One that's refused changes nothing.

These are tested:

- A song has one steady tempo, from 40 to 240 beats a minute. A recording's tempo is guessed, and can be typed over.
- Songs play back to back, each with the whole beats that it would have alone, and a slide may run across the join. Any time between one song's last whole beat and the next song's first lengthens that last beat. Any time before the first song's first beat goes to the first slide, and any after the last song's last whole beat to the last.
- One Save is one step of Undo. If it adds, removes or moves any song, the whole show is stretched, even if it corrects another too. So to keep your trimming through a correction, save that by itself.
- A corrected song's own cuts are stretched over its new beats. They go by beats and not by time, a half rounds up, and they may be squeezed onto its first beat if no cut is there. When two cuts want the same beat, the later one gives way, unless the music or the song would run out. With one song, "Even out" goes by beats too.
- A missing recording is named, and is silent for its length. Choosing it again restores it with its beats, and "Add recordings" restores all that are missing at once. A recording that isn't missing is added a second time, with the same tempo and first beat.
- The timeline marks each song with its name and tempo, and counts its bars from 1. The cut list names the song in which each slide starts.

## Screen time

A good look is one second in all, unless you change that under **Screen time**.

These rules are proved:

- Someone in the show is "seen" if their time reaches a good look, and otherwise "only glimpsed". That's judged to the nearest thousandth of a second, in the swaps too.
- Time is counted in seconds, and not in beats. Part of the way through a slide, a person has their share of the time that its beats so far have taken, and that never goes down as the playhead moves on.
- **Rounding a share never costs anyone a good look,** however many slides they share. Each share is rounded up, to a millionth of a second.

These are tested:

- A beat's length is rounded to a millionth too, and judging to the nearest thousandth makes up for that.
- The chart counts up to the end of the beat that's playing.
- A slide's seconds may change when it's moved or sorted into another song. If that, a change of songs or a run of swaps costs anyone a good look, a message names up to six of them, or five and how many others. They're all under **Swaps**, as "Only glimpsed".

## Swaps

Under **Swaps**, make the suggestions one by one or all at once. When none is safe, the page offers to add slides by shortening the longest.

These rules are proved:

- **A swap may replace someone's only slide only if they're in the new photo, and would have a good look or at least as much time as before.** Someone who is also on another slide may be cut to a glimpse. That's proved of one swap at a time, so a run may still give someone a second slide and then replace their first.
- Every unused photo that could safely help is suggested, and no other. To help is to bring someone in, or to give them a good look without costing anyone theirs. While you follow a relative or a household, only help for them counts.
- A suggestion names just those whom it would bring in, give a good look or cut to a glimpse, and the households that would be on screen for the first time. Those with the most new households come first.
- If another tab has changed the show since a swap was suggested, the swap is refused if it's no longer possible, or would now take a pinned photo or break the rules on someone's only slide. Otherwise it's made, even if it no longer helps, or now cuts someone to a glimpse.
- "Swap until none would help" comes to an end, and then none would. "Add slides for those left out" ends too, with all of them in the show, unless every slide is down to a beat.

A swapped-in photo takes its slide's place, so it may be out of date order until you sort.

## Setting a photo aside

Set aside a photo that you don't want from its row under **Photos**, from the current slide's controls, or from a suggestion that offers it. It stays under **Photos**, marked "Set aside", where it can be edited, deleted or brought back.

These rules are proved:

- **A photo that's set aside is never in the show, and is never suggested.** Adding it by hand, or by a swap that was suggested earlier, changes nothing.
- Setting it aside takes out any slide of it just as "Take out" does, and is refused just when that slide is pinned. "Bring back" makes it an unused photo again, and changes no slide. Neither changes any photo's caption, date, people, picture or pin, or another photo's mark.
- No other edit or sheet sets a photo aside or brings one back, and a deleted photo's mark goes with it.

It's tested that setting aside and bringing back are each one step of Undo, and that the mark is kept in the browser and in a saved file.

## Sheets

One bad row refuses a whole sheet.

These rules are proved, from the point where the text has been split into cells and its headings have been recognized:

- A refused sheet changes nothing. No sheet changes the slides, takes anyone out of a photo or a household, or changes a relative's name, a parent or a year of birth that was already given.
- After a sheet is accepted, each row's relative is in their household, with any year and parent that it gave, or each row's photo is listed, with its date and people. Two rows that read the same may count as one. No other relative or photo has been added.
- Importing a sheet again straight away changes nothing.
- A sheet of photos is accepted just when each row has a caption, any date can be read, and each name means one relative.

These are tested:

- **The headings decide** whether a sheet is of relatives or of photos, whichever form it's given to.
- **No cell is dropped without a word.** A row is refused if it has a cell with no heading, or two under the same one. The page names any other column that it didn't read.
- **No row is joined to another.** A row is refused if a cell in any column is only a ditto mark (`"`, `“` or `”`), or if quotes would join pasted cells that have a tab between them. So a pasted cell can't hold a tab. A quoted cell may have several lines, unless its pasted row is then wider than the headings. Any other mark, such as `''` or "do.", is plain text.
- **A sheet knows a household by its name,** so two households need different names. A row of relatives is refused if it names a household that the family has two of, or gives one a parent other than the one it has, from the family or from an earlier row. A blank cell conflicts with nothing. To move a household, edit it under **Family**.
- **A sheet of relatives can be pasted again.** A row with someone's name, household and year is that person. Of the remaining rows, in order, one that differs only by a missing year (its own or theirs) is the first such relative who was there before the sheet and whom no other row has matched. A year is filled in, never erased, and the page says how many.
- **Two rows with the same name, household and year, or both with none, are one person,** so give such namesakes their years, or add the second by the form.
- **A row whose caption, date or people differ from a listed photo's is another photo.** So if you edit a photo that's set aside and then paste its old row, that lists a new one, which can be suggested.

## Names

These rules are tested:

- **Names that look the same are the same,** for people and for households. Capitals don't matter, any run of spaces of any kind counts as one space, ‘ and ’ count as ', and “ and ” count as ". A first name ends at a space of any kind. Accents matter, though not whether one was typed as a separate character. Nothing else is forgiven: not a missing space or apostrophe, another kind of dash, or a character with no width inside a name. Only the search boxes also ignore accents.
- **A saved name is never rewritten or merged.** Two that compare the same are namesakes, like any others.
- **A name may have a comma.** Each line under "People to add" is one person, and a year at its end, or alone on the next line, is their birth. In a photo sheet, what stands between semicolons is one person if it names one, and otherwise commas separate names. A name that has a semicolon of its own is read whole too, and a comma in brackets separates nothing.
- **A photo sheet tells namesakes apart in brackets.** It takes "John Lee", "John Lee (Leeds)", "John Lee (Leeds, 1980)", "John Lee (1980)" or "John", and tries them in that order. The spaces before the bracket and the year may be left out, which helps if the usual spelling is another relative's very name. If a name could be several people, the refusal suggests a spelling that works, or says to give them different names or years under **Family**. A sheet can name anyone who differs from every other relative in name, household name or a known year, so someone with no year needs one if a housemate has their name.
- **A list of people doesn't repeat a name.** Those who share a first name get their whole names, and then their years or households, where that tells any of them apart. A list that already shows each person's household adds only years. A list has semicolons if one of its names has a comma.
- **Housemates don't read the same** in the chart's search and tips, "Who's in it", **Family**, **Screen time**, the lists under **Swaps** or a message about a glimpse, even if only one of them is named. Those who share a first name get their whole names, and those who share that get their years, where known. A window in the chart has room for just a first name.
- **A suggestion tells each person from the whole family** in the way that a list does. There a namesake with no year gets their household, unless they all share it.

## Saving, and other tabs

These rules are tested:

- Each edit is saved in the browser at once, and the browser asks before you leave an open form or a half-typed title. Escape closes a form as Cancel does, and discards what was typed.
- **A saved file names its pictures and recordings, but doesn't hold them.** On another computer, choose the same files again and they go back to their places. A file is known by its name and its contents, so two of one name are both kept.
- The browser keeps its own copies, with pictures shrunk to 1920 pixels and anything see-through shown as white. **File → Delete unused pictures and music** deletes those that the open show doesn't use, even if the show that was last replaced does.
- **Tabs share one show.** Once another tab has changed what a form edits, the form is held back, whether or not its own tab heard of the change. It can't save, delete or remove, and what was typed stays on screen.
- A form is also held back if you've picked a relative who has since been removed or edited, or chosen a household that has been removed or renamed. "Remove it and its people" is held back if someone has joined that household or been edited. A change to anything else, such as a photo's pin or its being set aside, holds nothing back and is kept.
- The show's title and the limit of a good look aren't in a form, so the last one entered stands.

## Replacing a show

Starting a new show, opening the example and opening a file each replace the open show. These rules are tested:

- **The show that was last replaced is kept in the browser,** and **File** brings it back by its title, through any edits, reloads and tabs. That replaces the open show, which is kept in its turn. The untouched example is never kept, and is replaced without a question.
- **Only one show is kept,** so the question names the one that would be lost. It's asked again if another tab keeps a different one before you answer.
- Undo takes a replacement back, along with the show that was kept before it, if any. That's refused if the browser has no room for both. A show stays on offer until another takes its place, even once it's open again.
- If the browser has no room to keep a show, the question says so. You can still replace it, and the show that's already kept stays.

## Older saves

- A show that was saved with just one song opens with that song and the same cuts, and one that has no marks has nothing set aside.
- An older copy of the page that plays only one song can't read what this one saves. One that can't set photos aside ignores the marks, and drops them if it saves.
- If an older page kept a see-through picture as black, choose the same file again to mend it.

## Known limits

- **Pictures that are still being added** go into whichever show is open once they've all been read, and a reload before then drops them without asking. "Add pictures" doesn't match files to a sheet's rows.
- **Missing pictures aren't named,** as missing recordings are. On another computer they silently become placeholder cards, and a photo's form doesn't say which file it wants.
- **A saved show that can't be read isn't offered for download.** The page says so and opens the example. The text stays in the browser, out of the page's reach, and its pictures count as unused.
- The guess at a tempo favors those near 110, so it may be half a fast song's, or twice a slow one's. It may also be two thirds of the real one, which puts every other line of the grid between two beats.
- Dragging a cut, "Even out", "Add to show" and "Add slides for those left out" don't say if they cut someone to a glimpse.
- Searching **Photos** finds a date only as digits, such as 1962-07, and not as its row shows it.
- A long caption is cut short on screen, and doesn't wrap.
- Some stray quotes read just like a cell of several lines. `"Say cheese` alone on a line, with `The pike, 30"` starting the next, is one caption. Cells that are copied from a spreadsheet never read that way, since each row has all of its tabs. In a CSV file that's typed by hand, a stray quote can also hide commas, and so whole rows. The other way round, a quoted cell that starts with a separator or a line break is taken for a ditto if it also ends with one, or has both.
- When a sheet takes two rows for one person, only the count in its message shows it. Pasting an old sheet adds a second copy of anyone who has since moved to another household.
- "People to add" doesn't understand years of death. `May Ward 1920 – 1999` adds "May Ward 1920 –", born in 1999.
- A name that's typed under "Who's in it" but not picked is dropped by Save, without a word.
- A message such as "That was the only slide with Tom" tells its people only from each other, and not from every Tom in the family. A title such as "Dr." counts as a first name.
- A form takes a newcomer with the very same name, household and year, or a new household of the same name, for the one that you chose.
- If another tab has deleted the newest photo and listed another, a button for the deleted one acts on the new one, in a tab that hasn't heard. A form is held back.

## The code

The program is in site/src.

| Where | What's there |
|-|-|
| `rules/` | The show, which the code calls an album, and all that's proved, with no page in it. `naming.stet` has the table of what a person is called where, and `name_keys.stet` says when two names are the same. |
| `rules/sheets/` | Reading a sheet: its cells, its stray quotes, its relatives, its photos and whom their names mean. |
| `rules/proofs/` | The longer lemmas. |
| `state/` | The vars. `project.stet` has the open show, `history.stet` Undo, `kept_show.stet` the show that was last replaced, and `replacing.stet` the steps that replace one. |
| `views/` | What's drawn. The forms share `form.stet`, which holds one back, and `choice.stet`, which knows when a chosen relative or household has gone. |
| `sound/` | Playing the music, and finding a recording's beat. |
| `example/` | The made-up family. |
| `*.tests` | The page tests, each named for the part of the page that it tests. They share the albums and steps in `page_helpers.tests` and `rules/helpers.tests`. Other tests stand beside their code. |

A spec function or a slow model is kept apart from the code that it checks, even where they look alike, since one slip would otherwise change both. The lookups that the claims rest on, such as who is in a photo and whether it's pinned, have claims of their own, and any code that replaces a slide's photo has to prove that the swap is safe.

The claims in app.stet have the compiler check who may call what. A slide is only taken out by the code that says who has lost their place. Only the current slide's controls, the keys and the example can pin or unpin a photo, only the list under **Photos** can bring one back, and only its form and the imports can rewrite one. So a swap's button can't unpin a photo first.

The page uses Stet's look, data_table, sortable (for the slides and the songs), zoomable, the panes' divider (for the cuts), undo, uploads, icons, dialog, toasts, tabs, menus, tooltips, shortcuts and combobox. It leaves out tree_view, which draws rows that scroll, where the chart has to show the whole family at once, and the panes themselves, since the timeline's widths are beats and not pixels.
