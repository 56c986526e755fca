# Everyone in the Slideshow

An editor for a family reunion's slideshow. It cuts photos to the beat, measures each relative's time on screen, and suggests swaps that bring in whoever was overlooked without making the show any longer. It's a web page with no server, and everything stays in the browser.

It's written in Stet, whose pages are experimental, and it has only been tried in Chromium.

    stet run --watch    # serves it at http://127.0.0.1:8080 (needs Node 22.15 or later)
    stet test           # runs the tests, some of which need Chromium
    stet prove          # proves the claims
    stet release        # writes the site to site/dist

## Using it

It opens on a made-up family. For your own, choose **File → Start a new show**.

1. Add households under **Family**, and photos with their dates and people under **Photos**. Both can be pasted from a spreadsheet. A photo has a placeholder card until you give it a picture.
2. Choose the music, which is one song or several. Each is the built-in tune at any tempo, or a recording, whose beat is guessed for you.
3. Drag the cards into order, and drag the cuts between them. Pin the photos that have to stay.
4. Play. Each household is a house and each relative a window, which lights as they're seen. Click a window or a roof to follow it through the show. **Enlarge the chart** fills the window with it, and Escape goes back.
5. Under **Swaps**, make the suggested swaps one by one or all at once, and set aside any photo that you don't want. When none is safe, the page offers to add slides by shortening the longest.
6. **Present** the show, or download its cut list for a video editor. `?` lists the keys.

## Replacing a show

Starting a new show, opening the example and opening a file each replace the open show. **The show that was last replaced is kept in the browser,** and **File** brings it back by its title, through any edits, reloads and tabs.

- Bringing it back replaces the open show, which is kept in its turn. The untouched example is never kept, and is replaced without a question.
- **Only one show is kept,** so the question names the one that would be lost. It's asked again if another tab keeps a different one before you answer.
- Undo takes a replacement back, along with the show that was kept before it, if any. That's refused if the browser has no room for both. A show stays on offer until another takes its place, even once it's open again.
- If the browser has no room to keep a show, the question says so. You can still replace it, and the show that's already kept stays.
- **Delete unused pictures and music** goes by the open show alone, so it deletes the kept show's files too.

## Setting a photo aside

Set a photo aside from its row under **Photos**, from the current slide's controls, or from a suggestion that offers it.

- **Its slide is taken out,** as "Take out" does, and the page says who has lost their place. So a pinned slide has to be unpinned first.
- **A double click acts once,** here and on "Take this slide out". Two separate clicks act twice.
- **It's then off the table.** No suggestion offers it, "Swap until none would help" and "Add slides" pass it over, and it can't be added by hand, even from a tab that hasn't heard.
- **It stays under Photos,** marked "Set aside", with its caption, date, people and picture. "Bring back" makes it an unused photo again, and changes no slide. It can be edited or deleted, and neither editing it nor pasting its row again brings it back.
- Setting aside and bringing back are each one step of Undo. The mark is kept in the browser and in a saved file, and a show that was saved before has none. A page from before then ignores the marks, and drops them if it saves.
- **Someone whose photos are all set aside** is listed apart, as "Only in photos set aside", since no swap or added slide can bring them in.

## Several songs

The music is a list of songs, an hour at most in all. Its form adds, edits, moves and removes them, so long as one is left, and each Save is one step of Undo. A recording may come twice.

- **Songs play back to back.** Each has the whole beats that it would have alone. Any time between one song's last whole beat and the next song's first lengthens that last beat. A slide may run across the join.
- **Seconds count.** Screen time, the chart, the swaps and the cut list go by real time. A slide keeps its beats when it's moved or sorted, so its seconds may change. If that, or a change of songs, costs someone a good look, the page says who.
- **Correcting a song's tempo, first beat, length or recording** leaves the cuts in other songs on their beats, and a cut on its own first beat stays there. Its other cuts are stretched over its new beats. That's refused if more slides start in it than it would have beats.
- **Adding, removing or moving a song** stretches the whole show. Each cut goes to the beat nearest to the same fraction of the whole length. That's refused if there would be fewer beats than slides.
- **With several songs, "Even out"** puts each cut on the beat nearest to its equal share of the whole length.
- **"Nearest"** takes the earlier on a tie, and gives way so that every slide keeps a beat.
- **A missing recording** is named, and is silent for its length. Choosing it again restores it with its beats.
- The timeline marks each song with its name and tempo, and counts its bars from 1. The cut list names the song in which each slide starts.
- A show that was saved before there were several songs opens as one song, with the same cuts. A page from before then can't read a show that this one has saved.

## Spreadsheets and repeated names

One bad row refuses a whole sheet.

- **Names that look the same are the same,** for people and for households. Capitals don't matter, any run of spaces of any kind counts as one space, ‘ and ’ count as ', and “ and ” count as ". A first name ends at a space of any kind. Accents matter, though not whether one was typed as a separate character. **Nothing else is forgiven:** not a missing space or apostrophe, another kind of dash, or a character with no width inside a name. Only the search boxes also ignore accents.
- **A saved name is never rewritten or merged.** Two that compare the same are namesakes, like any others.
- **No cell is dropped without a word.** A row is refused if it has a cell with no heading, or two under the same one. The page names any other column that it didn't read.
- **No row is joined to another.** A row is refused if a cell in any column is only a ditto mark (`"`, `“` or `”`), or if quotes would join pasted cells that have a tab between them. So a pasted cell can't hold a tab. A quoted cell may have several lines, unless its pasted row is then wider than the headings.
- **The limit is that some stray quotes read just like a cell of several lines.** `"Say cheese` alone on a line, with `The pike, 30"` starting the next, is one caption. Cells that are copied from a spreadsheet never read that way, since each row has all of its tabs. In a CSV file that's typed by hand, a stray quote can also hide commas, and so whole rows. The other way round, a quoted cell that starts with a separator or a line break is taken for a ditto if it also ends with one, or has both. Any other mark, such as `''` or "do.", is plain text.
- **A sheet knows a household by its name,** so two households need different names. A row of relatives is refused if it names a household that the family has two of, or gives one a parent other than the one it has, from the family or from an earlier row. A blank cell conflicts with nothing. To move a household, edit it under **Family**.
- **A sheet of relatives can be pasted again.** A row with someone's name, household and year is that person. Of the remaining rows, in order, one that differs only by a missing year (its own or theirs) is the first such relative who was there before the sheet and whom no other row has matched. A year is filled in, never erased, and the page says how many. **Two rows with the same name, household and year, or both with none, are one person,** so give such namesakes their years, or add the second by the form.
- **A name may have a comma.** Each line under "People to add" is one person, and a year at its end, or alone on the next line, is their birth. In a photo sheet, what stands between semicolons is one person if it names one, and otherwise commas separate names. A name that has a semicolon of its own is read whole too, and a comma in brackets separates nothing.
- **Namesakes are told apart in brackets.** A photo sheet takes "John Lee", "John Lee (Leeds)", "John Lee (Leeds, 1980)", "John Lee (1980)" or "John", and tries them in that order. The spaces before the bracket and the year may be left out, which helps if the usual spelling is another relative's very name. If that could be several people, the refusal suggests a spelling that works, or says to give them different names or years under **Family**. Someone with no year who shares both name and household with another needs a year before a sheet can name them.
- **Housemates don't read the same** under "Who's in it", in the chart's search or in the lists under **Swaps**. Those who share a first name get their whole names, and those who share that get their years in brackets, where known. A list has semicolons if one of its names has a comma.
- **A list of people doesn't repeat a name.** Those who share a first name get their whole names, and then their years or households, where that tells any of them apart. That goes for the names under a slide, **Photos**, the messages, those chosen under "Who's in it" and the cut list. A list that already shows each person's household adds only years. A window in the chart has room for just a first name, and its tip has the rest.
- **A suggestion tells each person from the whole family.** Anyone who shares a first name with any other relative gets their whole name, and then their year or household if two relatives would still read the same. A namesake with no year gets their household, unless they all share it.

## The rules, and what's proved

These are proved for every show that the page can make. Those about edits don't cover Undo, Redo, or opening, starting or bringing back a show, which replace the whole of it.

**The slides**

- **Every cut falls on a beat of the song that's playing, and the slides fill all the songs exactly.** Each slide lasts at least a beat, the first starts with the first song and the last ends with the last. There's always a song, and an hour at most in all.
- No photo is shown twice, no slide shows a deleted photo, and no photo lists someone who has left the family.
- Moving a slide or sorting by date keeps every slide and its beats, and a sort leaves them in order of date, with the undated last.
- Taking out or deleting a photo keeps every other slide, in order. Only a neighbor's length changes.
- Moving a cut changes only the two slides beside it, and by just the distance asked if both have room. That, "Even out" and adding a slide all keep the other slides in order.
- Removing a relative or a household keeps the slides, every other relative, and every photo with its caption, date, picture, pin and other people.

**Photos that are set aside**

- **A photo that's set aside is never in the show, and is never suggested.** Adding it by hand, or by a swap that was suggested earlier, changes nothing.
- **Setting a photo aside or bringing it back changes no photo's caption, date, people, picture or pin,** and no other photo's mark. Setting it aside takes out any slide of it just as "Take out" does, and is refused just when that slide is pinned. Bringing it back changes no slide.
- No other edit or sheet sets a photo aside or brings one back, and a deleted photo's mark goes with it. But if you edit the caption, date or people of a photo that's set aside, and then paste its old row, that lists a new photo, which can be suggested.

**The songs**

- **Correcting one song moves no cut off its beat in any other song.** Every cut stays in its own song, and one on a song's first beat stays there. A correction is refused just when more slides start in a song than it would have beats.
- After songs are added, removed or moved, each cut is on the beat nearest to the same fraction of the whole length, the earlier on a tie, or as near to it as leaves every slide a beat. That's refused just when there would be fewer beats than slides. With several songs, "Even out" does likewise with equal shares.
- **No change to the songs drops, adds or reorders a slide, or unpins one.** One that's refused changes nothing.

**Screen time**

- **Crowded pictures count for less.** A person's time is the sum of their equal shares of the slides that they're on, in real time. Part of the way through a slide, it's their share of the time that its beats so far have taken, and it never goes down as the playhead moves on.
- Someone in the show is "seen" if that time reaches a good look, and otherwise "only glimpsed". That's judged to the nearest thousandth of a second, here and in the swaps.
- **Rounding a share never costs anyone a good look,** however many slides they share. Each share is rounded up, to a millionth of a second. A beat's length is rounded to a millionth too, and it's only tested that the nearest thousandth makes up for that.
- **People who are in none of the photos are told apart** from those whose photos are all set aside, from those who are left out though they're in an unused photo, and from those in the show.

**Swaps**

- **A suggested swap never removes a pinned photo or anyone's only appearance,** and moves no cut. That holds for a whole run of them too. Any code that replaces a slide's photo has to prove the same.
- **A swap that replaces someone's only slide leaves them a good look, or at least as much time as before.** That's proved of one swap at a time. So a run may still give someone a second slide and then replace their first, and it warns if that leaves them a glimpse.
- If another tab has changed the show since a swap was suggested, the swap is refused if it's no longer possible, or would now break either of those rules. Otherwise it's made, even if it no longer helps, or now cuts someone to a glimpse.
- **A pinned slide stays in the show until it's unpinned,** whichever way the show is edited. Any other photo can be deleted.
- Only a few edits by hand can drop someone from the show: taking out, setting aside, editing or deleting a photo, or removing a relative or a household. Other edits may still cut someone to a glimpse.
- Every unused photo that could safely help is suggested, and no other. One that's set aside doesn't count as unused. To help is to bring someone in, or to give them a good look without costing anyone theirs. While you follow a relative or a household, only help for them counts.
- A suggestion names just those whom it would bring in, give a good look or cut to a glimpse, and the households that would be new. It doesn't name others whose time would change. Those with the most new households come first.
- "Swap until none would help" comes to an end, and then none would. "Add slides for those left out" ends too, with all of them in the show, unless every slide is down to a beat. It may cut others to a glimpse, and doesn't warn of that.

**Sheets,** from the point where the text has been split into cells and its headings have been recognized

- A refused sheet changes nothing. No sheet changes the slides, takes anyone out of a photo or a household, or changes a relative's name, a parent or a year of birth that was already given.
- After a sheet is accepted, each row's relative is in their household, with any year and parent that it gave, or each row's photo is listed, with its date and people. Two rows that read the same may count as one. No other relative or photo has been added.
- Importing a sheet again straight away changes nothing.
- A sheet of photos is accepted just when each row has a caption, any date can be read, and each name means one relative. Reading the date and finding whom a name means are only tested.

The lookups that these claims rest on, such as who is in a photo, whether it's pinned and whether it has a slide, have claims of their own. The compiler also checks that a slide is only taken out or deleted by the code that says who has lost their place, that only the current slide's controls, the keys and the example can pin or unpin a photo, that only the list under **Photos** can bring one back, and that only its form and the imports can rewrite one. So a swap's button can't unpin a photo first.

These are checked as the page runs:

- A saved album is checked against the first two rules above as it's read, and for a slide that's set aside. A damaged one is refused.
- A spelling that a refusal suggests is looked up before it's offered.

These are only tested:

- Which of the helpful slides a photo is offered for, and the order of suggestions that have as many new households. Likewise which photos "Add slides" chooses, where a new slide goes, that "Even out" is even with one song, and that a sort keeps photos of one date in order.
- Where a corrected song's own cuts land among its new beats, which is compared with a plain model. Likewise, that the form tells a correction from adding, removing or moving a song, who is said to have lost a good look, and that an older show opens as it was, are checked by hand-written cases.
- Everything that's drawn or downloaded, and that the page gives the rules the right album, people and playhead. The lists, the table, the lights, the timeline and the cut list are read back and compared with answers worked out by hand. The cut list's times are also read back at generated tempos and lead-ins. One test has 400 relatives and 500 photos.
- Splitting a sheet into cells and finding its columns, with generated separators, quotes and orders of columns. That includes refusing ditto marks, and that each pasted cell is read in its own row.
- That a sound sheet of relatives is accepted, and which relative a row is taken to be. Both are compared with plain models, on generated families and sheets. That it adds no stray household is checked by hand-written cases.
- Which spellings are the same name. Curly and straight quotes, and several kinds of space, are tried against each other in every column of a sheet, in the chart's search and under "Who's in it".
- That anyone who differs from every other relative in name, household name or a known year of birth can be named in a photo sheet.
- That two people in a list, or two relatives in any suggestions, read the same only if they would with their households and years too, on generated families.
- Dragging, forms, Undo, two tabs at once, saving, keeping pictures and recordings, the page's messages and the chart's layout. Each form's edits are overlapped with every other's, heard and unheard. The later has to be held back if they clash, and otherwise do what it would have done afterward.
- That a replaced show can be brought back, through random runs of replacing, editing in either tab, Undo, Redo and reloads, and by hand-written cases when the browser is full.
- Finding a recording's beat, which has been tried only on synthetic drumming.

The tests check which songs are cued from where, and run the code that plays them, but nothing has checked what it sounds like, or how closely a real speaker keeps time with the slides.

## What was decided where the brief is silent

- A swap may replace someone's only slide just when they're in the new photo, and would then have either a good look, at the limit that's set, or at least as much time as before. Someone who is also on another slide may be cut to a glimpse. The suggestion then says so, and so does a run of swaps.
- Four seconds among four people count as one second each. Under a second in all is "only glimpsed", and that limit can be changed under **Screen time**.
- Swaps that bring in a household with nobody on screen come first. A swapped-in photo takes its slide's place, so it may be out of date order until you sort.
- The chart counts up to the end of the beat that's playing.
- A song has one steady tempo, from 40 to 240 beats a minute. Any time before the first song's first beat goes to the first slide, and any after the last song's last whole beat to the last.
- One Save is one change. If it adds, removes or moves any song, the whole show is stretched, even if it corrects another too. So to keep your trimming through a correction, save that by itself.
- A corrected song's own cuts go by beats and not by time, and a half rounds up, as it always has with one song. They stay within that song, and may be squeezed onto its first beat if no cut is there.
- When two cuts want the same beat, the later one gives way, unless the music or the song would run out.
- "Add recordings" restores a missing recording instead of adding it again, so all that are missing can be chosen at once. One that the show already has is added again, with the same tempo and first beat.
- A message names up to six people who have lost a good look, or five and how many others. They're all under **Swaps**, as "Only glimpsed". Dragging a cut and "Even out" don't warn.
- A card that's wider than its picture shows all of it, at its start. A narrower one crops it.
- The guess at a tempo favors those near 110, so it may be half a fast song's, or twice a slow one's. It can be typed over.
- A show with no photos is one title card. A pinned photo that has a slide can't be taken out, set aside or deleted until it's unpinned, and its form says so of deleting. It can still be edited. Any other can be taken out, set aside or deleted by hand, and the page says who has lost their place.
- Each edit is saved at once, and the browser asks before you leave an open form or a half-typed title.
- Tabs share one show. Once another tab has changed what a form edits, the form can't save, delete or remove, whether or not its own tab heard of the change, and what was typed stays on screen. "Remove it and its people" is also held back if someone has joined that household or been edited. So is a form in which you've picked a relative who has since been removed or edited, or chosen a household that has been removed or renamed. A form can't tell an edit from a removal and a newcomer, so it does take a newcomer with the very same name, household and year, or a new household of the same name, for the one that you chose. A change to anything else, such as a photo's pin or its being set aside, holds nothing back and is kept. The show's title and the limit of a good look aren't in a form, so the last one entered stands.
- A saved file names its pictures and recordings, but doesn't hold them. On another computer, choose the same files again and they go back to their places. A file is known by its name and its contents, so two of one name are both kept. The browser keeps its copies, with pictures shrunk to 1920 pixels, until **File → Delete unused pictures and music**.
- Whatever is see-through in a picture is shown as white, as on paper. If an earlier page kept it as black, choose the same file again to mend it.
- A row of a photo sheet whose caption, date or people have changed is another photo, which isn't set aside even if the first was, and "Add pictures" doesn't match files to a sheet's rows.
- Escape closes a form as Cancel does, and discards what was typed.
- A saved show that can't be read isn't offered for download. The page says so and opens the example. The text stays in the browser, out of the page's reach, and "Delete unused" counts its pictures as unused.

## Known limits

REVIEWS.md has an example of most of these.

- **Pictures that are still being added** go into whichever show is open once they've all been read, and a reload before then drops them without asking.
- **Missing pictures aren't named,** as missing recordings are. On another computer they silently become placeholder cards, and a photo's form doesn't say which file it wants.
- A guessed tempo may be two thirds of the real one, which puts every other line of the grid between two beats.
- Searching **Photos** finds a date only as digits, such as 1962-07, and not as its row shows it.
- A long caption is cut short on screen, and doesn't wrap.
- "Add to show" takes its beats from another slide, and doesn't say if that cuts someone to a glimpse.
- When a sheet takes two rows for one person, only the count in its message shows it. Pasting an old sheet adds a second copy of anyone who has since moved to another household.
- "People to add" doesn't understand years of death. `May Ward 1920 – 1999` adds "May Ward 1920 –", born in 1999.
- A name that's typed under "Who's in it" but not picked is dropped by Save, without a word.
- A message such as "That was the only slide with Tom" tells its people only from each other, and not from every Tom in the family. A title such as "Dr." counts as a first name.
- If another tab has deleted the newest photo and listed another, a button for the deleted one acts on the new one, in a tab that hasn't heard. A form is held back.

## The code

In site/src, `rules/` has the album and all that's proved, with no page in it, and the longer lemmas are in `rules/proofs/`. `state/` has the vars, `views/` what's drawn, `sound/` the music and `example/` the made-up family. The page tests are at the top.

The page uses Stet's look, data_table, sortable (for the slides and the songs), zoomable, the panes' divider (for the cuts), undo, uploads, icons, dialog, toasts, tabs, menus, tooltips, shortcuts and combobox. It leaves out tree_view, which draws rows that scroll, where the chart has to show the whole family at once, and the panes themselves, since the timeline's widths are beats and not pixels.
