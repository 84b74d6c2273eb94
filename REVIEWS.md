# Reviews

## 2027-01-09, of 422336f

### What was tried

The built page was driven in Chromium, by mouse, keys and touch, in windows from 320 to 1,300 pixels wide.

- About 4,200 drawn actions (ties, moves, trials, entrances, chapters, Undo, reloads), with the saved story, the chart and the board held against a separate model after each. Nothing differed.
- The camps, factions, linchpin and scenes of 600 drawn webs, and the twists of 120, against brute force. Nothing differed.
- Odd names and numbers, double clicks, two tabs, a frozen tab, the Back button, a killed browser, full storage, and damaged texts and files.
- A novel of 150 characters, 1,000 ties and 200 chapters. A change took up to 1.5 seconds, and the notes 10.

No finding about a story was wrong. The bugs are in saving, files and Undo.

### Bugs, worst first

**1. After one failed save, a tab can stop saving though there's room again, and all its later work is lost.**

- Input: start a novel, Brine. Fill the browser's storage, and add Ada. The page says "Your changes couldn't be saved on this device", so press Dismiss. In a second tab, delete the sample. Free the rest of the storage, and close that tab. In the first, add Bram and Cleo, draw a feud, and reload. In a page test, `set_storage_full(true)` and then `(false)` do the filling and freeing.
- Right: Brine has its cast. README.md says that novels are saved as you go, the storage is nearly empty, and the other tab never touched Brine.
- Seen: each change shows on the board, with no notice, and none is saved. The menu still lists the deleted sample. After the reload Brine is empty. Without Dismiss the old notice stays up, and still nothing is saved. Without the second tab, saving resumes at the next change, as it should.

**2. A file with a spoiled label opens with a wrong chart, and no warning.**

- Input: save the sample to a file, change its first `"ties"` to `"tie"`, and open it. Or do the same to the saved text, download it from its notice, and open that. README.md invites mending that download by hand, where such a slip is easy.
- Right: a refusal, or a word that part of it wasn't read. The same damage in storage gets a notice.
- Seen: it opens without chapter 1's five ties, and the chart reads 0, 0, 0, 2, 0, 0, 0, 0, 0, 1, 1, 0 in place of 0, 2, 3, 6, 2, 0, 0, 0, 0, 3, 5, 0. The file gets no message, and the download only "Added 1 novel." With `"Chapters"` for `"chapters"`, the novel opens as one empty chapter.

**3. Undo forgets all but the last 200 changes.**

- Input: in the sample's chapter 1, delete Mara. The page says "Undo brings them back." Move Corin to and fro with Shift and an arrow, 200 steps in all, which a held key soon makes. Undo until it's disabled.
- Right: Mara is back. README.md says that Undo lasts until a reload, a switch of novels or another tab's change, and names no other limit.
- Seen: Undo stops after 200 steps, and Mara and her ties are gone for good.

**4. Discarding a damaged text to make room raises a false notice of damage, and can drop a change.**

- Input: have the sample, Brine with Ada, and a damaged novel of 3 million characters, so that there's no room to copy the text. Open the page, and add Bram to Brine, which can't be saved. Discard the text, as README.md's limits advise.
- Right: no notice is left, since nothing that's saved is damaged, and Bram is still there.
- Seen: a new notice says "Part of the saved text couldn’t be read…", and it outlasts further changes and a reload. If the text is discarded in a second tab, the first gets the same notice, and Bram vanishes from its board.

**5. An open tab gives up its whole copy of a novel for a damaged one.**

- Input: have Brine open, with 3 chapters, Ada, Bram and a tie. From outside the tab, change Brine's `"chapters"` to `"chapterz"` in the saved text.
- Right: README.md says that a tab that was already open goes on with its own copy of a damaged novel. It does when a name is spoiled, or the text is cut short.
- Seen: Brine becomes one empty chapter, Undo is disabled, and the next change saves it so. There's a notice, and the rest is left only in its download.

**6. A sound novel that's copied out of the saved text is refused as a file.**

- Input: copy one novel's `{"title":…}` from the saved text, which is what a notice's download holds, into a file of its own. Open that.
- Right: it opens, since it's a whole novel that this page wrote.
- Seen: "That file isn’t a novel from this page, or it’s damaged." Such a file opens once `"stet_version":2,` is taken out.

### For the owner to decide

These look deliberate, or README.md names them, but each could hurt a writer.

- **A note can't be moved earlier from its own chapter.** With chapter 10 open, moving the note of Tobias and Lord Voss from 10 to 8 is refused until she turns to chapter 8. That follows the brief, but the ticket lists no such refusal, and a turn that comes too late is half of what it's for.
- **Removing a chapter can lose a note while saying that it was kept.** Remove the sample's chapter 4, and the page says "Its notes have moved to the next one." The alliance of Ines and Corin is gone, since chapter 5 had its own note about them.
- **Full storage is reported only once.** After Dismiss, later changes show as usual and fail without a word, and a reload loses them.
- **One lost character at the end of the saved text hides every novel.** Only the sample opens. The download is exact, but has to be mended by hand.
- **Two tabs that save at the same moment lose one change,** with no notice, even in different novels. That happened in 15 of 15 tries, and in none with 50 ms between them.
- **Escape drops a name that's being typed** on a character's sheet, and closes the sheet. Every other way out of the field saves it.
