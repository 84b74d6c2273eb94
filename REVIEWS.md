# Reviews

## 2027-01-09, of 422336f

### What was tried

The built page was driven in Chromium, by mouse, keys and touch, in windows from 320 to 1,300 pixels wide.

- About 4,200 drawn actions (ties, moves, trials, entrances, chapters, Undo, reloads), with the saved story, the chart and the board held against a separate model after each. Nothing differed.
- The camps, factions, linchpin and scenes of 600 drawn webs, and the twists of 120, against brute force. Nothing differed.
- Odd names and numbers, double clicks, two tabs, a frozen tab, the Back button, a killed browser, full storage, and damaged texts and files.
- A novel of 150 characters, 1,000 ties and 200 chapters. A change took up to 1.5 seconds, and the notes 10.

No finding about a story was wrong. The bugs are in saving, files and Undo.

### Bugs, worst first

**1. After one failed save, a tab can stop saving though there's room again, and all its later work is lost.**

- Input: start a novel, Brine. Fill the browser's storage, and add Ada. The page says "Your changes couldn't be saved on this device", so press Dismiss. In a second tab, delete the sample. Free the rest of the storage, and close that tab. In the first, add Bram and Cleo, draw a feud, and reload. In a page test, `set_storage_full(true)` and then `(false)` do the filling and freeing.
- Right: Brine has its cast. README.md says that novels are saved as you go, the storage is nearly empty, and the other tab never touched Brine.
- Seen: each change shows on the board, with no notice, and none is saved. The menu still lists the deleted sample. After the reload Brine is empty. Without Dismiss the old notice stays up, and still nothing is saved. Without the second tab, saving resumes at the next change, as it should.

**2. A file with a spoiled label opens with a wrong chart, and no warning.**

- Input: save the sample to a file, change its first `"ties"` to `"tie"`, and open it. Or do the same to the saved text, download it from its notice, and open that. README.md invites mending that download by hand, where such a slip is easy.
- Right: a refusal, or a word that part of it wasn't read. The same damage in storage gets a notice.
- Seen: it opens without chapter 1's five ties, and the chart reads 0, 0, 0, 2, 0, 0, 0, 0, 0, 1, 1, 0 in place of 0, 2, 3, 6, 2, 0, 0, 0, 0, 3, 5, 0. The file gets no message, and the download only "Added 1 novel." With `"Chapters"` for `"chapters"`, the novel opens as one empty chapter.

**3. Undo forgets all but the last 200 changes.**

- Input: in the sample's chapter 1, delete Mara. The page says "Undo brings them back." Move Corin to and fro with Shift and an arrow, 200 steps in all, which a held key soon makes. Undo until it's disabled.
- Right: Mara is back. README.md says that Undo lasts until a reload, a switch of novels or another tab's change, and names no other limit.
- Seen: Undo stops after 200 steps, and Mara and her ties are gone for good.

**4. Discarding a damaged text to make room raises a false notice of damage, and can drop a change.**

- Input: have the sample, Brine with Ada, and a damaged novel of 3 million characters, so that there's no room to copy the text. Open the page, and add Bram to Brine, which can't be saved. Discard the text, as README.md's limits advise.
- Right: no notice is left, since nothing that's saved is damaged, and Bram is still there.
- Seen: a new notice says "Part of the saved text couldn’t be read…", and it outlasts further changes and a reload. If the text is discarded in a second tab, the first gets the same notice, and Bram vanishes from its board.

**5. An open tab gives up its whole copy of a novel for a damaged one.**

- Input: have Brine open, with 3 chapters, Ada, Bram and a tie. From outside the tab, change Brine's `"chapters"` to `"chapterz"` in the saved text.
- Right: README.md says that a tab that was already open goes on with its own copy of a damaged novel. It does when a name is spoiled, or the text is cut short.
- Seen: Brine becomes one empty chapter, Undo is disabled, and the next change saves it so. There's a notice, and the rest is left only in its download.

**6. A sound novel that's copied out of the saved text is refused as a file.**

- Input: copy one novel's `{"title":…}` from the saved text, which is what a notice's download holds, into a file of its own. Open that.
- Right: it opens, since it's a whole novel that this page wrote.
- Seen: "That file isn’t a novel from this page, or it’s damaged." Such a file opens once `"stet_version":2,` is taken out.

### For the owner to decide

These look deliberate, or README.md names them, but each could hurt a writer.

- **A note can't be moved earlier from its own chapter.** With chapter 10 open, moving the note of Tobias and Lord Voss from 10 to 8 is refused until she turns to chapter 8. That follows the brief, but the ticket lists no such refusal, and a turn that comes too late is half of what it's for.
- **Removing a chapter can lose a note while saying that it was kept.** Remove the sample's chapter 4, and the page says "Its notes have moved to the next one." The alliance of Ines and Corin is gone, since chapter 5 had its own note about them.
- **Full storage is reported only once.** After Dismiss, later changes show as usual and fail without a word, and a reload loses them.
- **One lost character at the end of the saved text hides every novel.** Only the sample opens. The download is exact, but has to be mended by hand.
- **Two tabs that save at the same moment lose one change,** with no notice, even in different novels. That happened in 15 of 15 tries, and in none with 50 ms between them.
- **Escape drops a name that's being typed** on a character's sheet, and closes the sheet. Every other way out of the field saves it.

## 2027-01-09, a second look, of 73e6b83

The code is the same as in the review above, whose bugs weren't tried again.

### What was tried

The built page was driven in Chromium, where the last review hadn't looked.

- Where the page puts casts of 8 to 24, in four window sizes, and whether the board then shows their ties. Drags that end on a name, two fingers and a canceled touch.
- What's said of ties that change while asleep, and of triangles that change hands.
- Keys in fields, menus and dialogs, a held Enter, and where the second half of a double click lands.
- About 20,000 drawn keys, clicks and half-finished drags across two tabs. None gave a panic or a notice of damage.
- High contrast, blocked or cleared storage, files in other encodings, and odd titles as file names.
- A cast of 120 in the Cast table, and a shelf of 100 novels, on which a change took under half a second.

No count of triangles or verdict on camps was seen to be wrong.

### Bugs, worst first

**1. With eleven characters, the board hides a feud and shows alliances that aren't there.**

- Input: start a novel, and add Ada, Bram, Cleo, Dov, Eve, Finn, Greta, Hugo, Ida, Jonas and Kit. Move nobody. Make Ada and Dov enemies, and then Bram and Ida allies, and Kit the ally of Ada and of Dov.
- Right: the board shows the feud and its uneasy triangle, and no tie from Kit to Bram or Ida. The page chose these places, and README.md warns of crowding only past about 25.
- Seen: Kit stands dead center, with four green lines out to Ada, Dov, Bram and Ida. The feud lies wholly under two of them, so it can't be seen or clicked, and no triangle is shaded. The findings beside it say "Kit is caught between Ada and Dov". Five pairs have Kit exactly between them, at each of three window sizes. Ten characters are fine.

**2. A tie that ends in the chapter where someone returns is missed, and the chapter is called slack.**

- Input: in the sample, write Wren out from chapter 6, and bring Wren in from 8. In chapter 8, set Wren's alliance with Ines and feuds with Sable and Abbot Hale to "No tie".
- Right: chapter 8 lists three ties that end, so 7–9 aren't slack. All four people are on stage there, and README.md says that a tie holds until its next note, and only sleeps meanwhile.
- Seen: "No tie begins, ends or flips here", and "Chapters 7 to 9 go slack: nobody is torn, and no tie turns." The downloaded notes call it slack too, and never say that those ties end. The claim on turns allows this.

**3. Ctrl+Z in one field takes back a saved chapter title in another.**

- Input: retitle the sample's chapter 4 "The Night Market", and press Enter. Open Mara's sheet, then her tie with Corin, and click in an empty "Move to chapter" field. Press Ctrl+Z, and reload.
- Right: the title stays. It was saved, and nothing was typed in the field that she's in.
- Seen: the focus jumps to the title, which goes back to "The Lantern Feast", and is saved that way. The same happens from a character's Name field. Adding Pike and pressing Ctrl+Z twice in that form loses the title and keeps Pike. The Undo button brings the title back, but only before a reload.

**4. In high contrast, the chart has no bars but the open chapter's.**

- Input: open the sample with forced colors on, as Windows' contrast themes have them, and choose Mara. This was tried by Chromium's emulation, both light and dark.
- Right: the chart and the names can be read.
- Seen: the other chapters have a number, but no bar and no mark for camps or a tangle. The chart's key has no swatches. Mara's name on the board can't be read, and in dark nor can the open chapter's count.

**5. Portraits cover each other at 14 characters, when they're grouped by loyalty.**

- Input: in a window of 1,366 by 650, add 14 characters with names like "Bram Darcy" and no ties. Turn on "Group by loyalty".
- Right: README.md says that names start to overlap past about 25.
- Seen: the second character's name is partly under a portrait, and two portraits are half under names. They can't be dragged apart while they're grouped.

**6. Undoing an inserted chapter can turn to the end of the book.**

- Input: start a novel of 12 chapters. In chapter 3, choose "Insert a chapter after", and then Undo.
- Right: chapter 3 or 4 is open, where the change was.
- Seen: chapter 12 is open, and Redo opens 13. Empty chapters look alike, so her next change could easily go in the wrong one.

**7. A novel with a very long title can't be saved to a file.**

- Input: give a novel a title of 84 Chinese characters, or 245 letters, and choose "Save to a file".
- Right: a file, with a shorter name if need be.
- Seen: no file, and no word from the page. Titles of 75 and 200 work. This was in headless Chromium on Linux, and another browser may shorten the name itself.

### For the owner to decide

- **A twist "would hold to the end" though one of its two is about to leave.** The first twist in the sample's chapter 11 says so of Ines and Lord Voss, who is written out in 12. It shows for one chapter.
- **"Simmering since" can date someone's dilemma from before it began.** Let Ada be caught between Bram and Cleo from chapter 1, and flip both of Cleo's ties in 3. Chapter 3 says "Bram is caught between Ada and Cleo", and "Simmering since chapter 1".
- **A double click on "Try it" can add two different steps.** In the sample's chapter 7, try the first twist, and double-click the linchpin's "Try it". The first click reverses her twist. The second makes Mara and Lord Voss allies, which the card offered only between the clicks.
- **A tab can change novels without a word.** With two tabs on two novels, reloading one may open the other's. If the open novel is deleted in another tab, a different one takes its place, and a name that was waiting in "Add character" goes into that one at Enter.
- **Clearing the browser's site data loses every novel,** even with the page open, and the sample comes back with no notice. The help offers a file as a way to take a novel home, but nothing says that it's the only backup.
