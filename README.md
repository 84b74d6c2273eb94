# Character Loyalty Web

This is a page for a novelist whose middle has gone slack. You draw your characters, join them as allies or enemies, and note the chapters where those ties begin, end or flip. The page charts the tension through the book. For each chapter it says who is caught between two friends, whether the cast falls into two camps, and which one tie would rearrange the cast if it were reversed. It also writes scene prompts, and suggests twists for you to try.

## Starting it

The page is written in Stet, and runs in the browser with no server. With Stet and Node 22.15 or later installed, run this command and open http://127.0.0.1:8080.

    stet run --watch

It opens on a sample novel, and the **?** button explains the terms and lists the keys. Stet's pages are experimental, and this one has been tried only in Chromium.

## An example

1. Choose **New novel**, call it Thaw, give it 3 chapters, and choose **Start**.
2. Choose **Add character**, add Ada, Bram and Cleo, and press Escape.
3. Choose the **Ally** pen. Click Ada and then Bram, and click Ada and then Cleo. The page says "No feuds, so no camps".
4. Turn to chapter 2 by clicking its column in the chart. Choose the **Feud** pen, and click Bram and then Cleo. The page says "The cast won’t divide into two camps", and offers a scene headed "Ada is caught between Bram and Cleo".
5. Turn to chapter 3, and click Ada and then Cleo, so that they fall out too. The page says "The cast divides into two camps", with Ada and Bram in one and Cleo in the other.

The chart now shows a tension of 1 in chapter 2, and none in the chapters on either side.

## Doing more

- With **Move**, choose a person or a tie to open its sheet, where you can change it or end it. If a tie turns too soon or too late, type another chapter's number under that note.
- To move a portrait, drag it, or press Shift and an arrow on it. You can also draw a tie by dragging with a pen.
- Point at a finding, or Tab to it, to pick out its people on the board.
- Choose **Try it** on a twist or the linchpin to start a trial, which shows the whole page as it would be. Its steps are listed above the findings, where you can drop one, keep them all, or say "Never mind".
- The menu on the title switches between novels, saves one to a file, opens such a file, and downloads every chapter's findings as notes for your group.

## The rules

### What must always hold

- A triangle is uneasy exactly when it has one or three hostile ties.
- Camps are declared only if every alliance lies within one and every feud runs between them. Nobody on the board appears to stand in a camp that isn't theirs.
- The tie that's named under the pointer is the one that a click there opens, in a cast of any size.
- A change never affects earlier chapters, and a trial never affects those before its earliest step. The exceptions are names, portraits' spots, and whatever speaks of the whole book, as "Chapters" explains below.
- A tie that ends or flips with both its people on stage is a turn in that chapter, which is then neither slack nor stalled.
- Removing an entrance or an exit loses no other note.
- Moving a tie's note changes only the chapter of that one note. No note is lost or added, and one Undo gives back exactly the story that the writer had.
- Every twist does just what it says, and no single change to a tie would raise that chapter's tension more than the first. None is offered only when none exists.
- No step is saved until the trial is kept, and then the writer gets exactly the story that she was shown. A trial loses no note but those that its steps override.
- Every change outside a trial is saved, or the writer is told that it isn't, unless two tabs save within milliseconds.
- Damage to one novel never costs a sound one that can be told apart from it, and a spoiled label never gives a wrong chart.
- What couldn't be read stays within reach, unchanged, until the writer has said yes to discarding it.

### Characters

- **Characters enter and leave by chapter.** Someone can be deleted altogether only from the chapter where they first enter, or an earlier one.
- **A later entrance stays** when someone is brought in earlier, since no change loses a later note. So if Pike enters in chapter 8, is brought in from 2 and is written out from 5, he comes back in 8. His sheet lists every entrance and exit, even one that changes nothing at present, and says how far a change would reach.
- **An entrance or an exit is removed in its own chapter.** The character is then on or off stage as in the chapter before (off, in chapter 1), until their next note. Someone with no entrance left stays in the cast.
- **A name can't be blank or someone else's,** whatever its case. A name that's typed is also refused if it would only look blank or taken, through its spacing or invisible characters.

### Ties and their notes

- **A tie is mutual,** and holds from the chapter where it's noted until the next note about the same two people.
- **A tie sleeps while either of its people is off stage.** One that falls asleep or wakes is listed among the chapter's turns, but isn't said to end or begin. One that ends or flips as it wakes is worded like any other. A note on a tie that stays asleep is no turn.
- **A note that's moved says the same in its new chapter.** It stays a note even if it only repeats what came before, or if one of the two is off stage there. The move is saved at once, and the open chapter and the sheet stay open.
- **A move needs the number of one of the novel's chapters,** typed in the digits 0 to 9, with any spaces round it ignored. The note's own chapter does nothing. If a move is refused, the page says why beside the note, and nothing is saved.
- **A pair's notes keep their order.** A move onto or past another of theirs is refused, naming the nearest in the way.
- **A move can't reach back before the open chapter.** So with chapter 10 open, a note can't go from 10 to 8, nor from 6 to 7. The refusal offers to turn to the earlier of the two chapters, and keeps what was typed. A move that would be refused there too gets that reason first.

### Chapters

- **Removing a chapter hands its notes to the next one,** unless that has its own about the same tie or person. The last chapter's notes go with it.
- **Names and portraits' spots aren't events in the story,** so they're the same in every chapter, and a new one shows in the earlier chapters too.
- **Whatever speaks of the whole book can change with a later chapter.** That means slack and stalled stretches, the chart's scale, the list of the cast, how far a twist would hold, and the course of a person or a tie on their sheet. In the sample, keeping the linchpin's reversal in chapter 9 leaves only two quiet chapters, so chapter 7 is no longer slack.

### Findings

- **Tension** is the number of uneasy triangles. A triangle needs all three of its ties.
- **A cast with no feud** isn't called two camps, and someone with no tie is in neither. If the web is in separate pieces, the page shows one way to line them up, and says that there are others.
- **A tangled cast** is one whose feuds allow no two camps. If it has no uneasy triangle either, the page shows the shortest loop of ties that's to blame.
- **A faction** is held together by alliances, and has no feud inside. Where there's a choice, the alliances that agree most about other people go first.
- **The linchpin** is a tie whose reversal would untangle the cast, if there is one. Next counts how many people would change sides or have a triangle turn over, and then how far the tension would move. Among equals it's the best-connected pair, and the page says how many others would do as much.
- **Slack** is three or more chapters in a row that have ties, in which none turns and the cast isn't tangled. **Stalled** is five or more in a row, each tangled and with no turn.
- **A twist** is one change between two people on stage that would raise the open chapter's tension: a reversal or, where they have no tie, a new alliance or feud. The greatest rise goes first, then the greatest sum of the two people's ties beforehand, then the order in which they were added, and last an alliance before a feud. The downloaded notes give the best three under the first chapter of each slack or stalled stretch.
- **Pointing at a twist** picks out those that it names: the two, whoever is caught between, and the third in its prompt.

### Trials

- **A step holds from its chapter until that pair's next note or step.** It overrides their note in that chapter, and replaces their step there. Dropping one leaves the others as they are.
- **Every step is a note,** on the tie's sheet and once it's kept, even one that only repeats what came before. So an earlier twist or step stops there, whatever order they were made in.
- **The whole page shows the story as tried,** while files and downloaded notes hold the novel as written.
- **A tie that's changed by hand during a trial is a step,** in any chapter. Removing a tie's note makes a step that carries on the tie as it was in the chapter before.
- **Other changes, Undo and Redo wait for the trial to end.** That includes moving a note, and renaming or deleting the novel. But a portrait that's moved is saved at once, as its own step of Undo, and stays put after "Never mind".
- **A trial is dropped** by a reload, by another tab's change to the novel, or by switching novels, which includes starting one or opening a file. Escape doesn't drop it.

### The board

- **Every tie can be seen and clicked, and none seems to end at someone whom it only passes.** That's for up to 15 characters where the page puts them, in a window of 1,360 by 860.
- **A pointer that's right on a tie reaches a button with a tie's name,** such as "Ada and Cleo: enemies", in the gaps between a feud's dashes too. That's so however many are on stage. Portraits lie over ties, and a screen reader is offered each tie once.
- **A click within 8 pixels of a tie counts.** With up to 15 on stage, one that's right on a tie beats a neighbor's margin, and the margins have no name. With more, the whole margin is the tie's button, and where margins overlap the uppermost gets both the name and the click.
- **A tie bends round anyone who's in its way,** and round their name where it can. A triangle's shading follows its ties. That goes for portraits that were moved by hand too, and when they're grouped by loyalty.
- **A camp shows only in its members' portraits,** by color and shape, since a ground under a large camp could reach an outsider.
- **Anyone who has no spot gets one as if they'd been added,** whether the novel comes from a file or was saved that way. Nobody who has a spot is moved.

### Saving and Undo

- **Novels are saved in the browser as you go.** A title or a name is saved once you press Enter, or leave its field or the page.
- **Undo lasts** until you reload or switch novels, or another tab changes the open one. In a text field, the keys for undo and redo touch at most that field's text, and leave the focus there.
- **A change that can't be saved waits, with a warning,** as when the browser's storage is full. Each such change brings the warning back, even after Dismiss, and it goes once nothing is waiting.
- **The next change that finds room saves all that's waiting,** in any novel, and keeps what other tabs did to other novels. What's waiting is lost at a reload. If the storage is cleared while changes wait, the tab keeps all its novels, and saves them at its next change.
- **If another tab has changed or deleted a novel that has changes waiting, its version wins,** and a notice names the novel until it's dismissed. The same goes for a change in a tab that had missed the other's save.

### Damage

- **A novel is damaged** if it has a blank or repeated name, a note about a character who hasn't been created, a label that the page doesn't know, or a value that the page would never write, such as `null` for a list. Its file is refused, and in storage or a notice's download it's counted as unread.
- **Only a novel that the first release let in is mended.** A blank or repeated name gains a question mark, and notes about characters who haven't been created are dropped.
- **When the saved text is damaged, every sound novel opens,** and a notice counts the rest. The sample stands in only if none is sound. Damage to the shelf's numbering, or an unknown label outside the novels, gets a notice with no count. A tab that was already open goes on with its own copy of a damaged novel, and saves that at its next change.
- **Each damaged text has its own notice,** which offers the whole text as a download, in every tab, until it's discarded. That includes any that an earlier release set aside. The same text is offered only once, and discarding it touches no novel on the shelf.
- **"Open a file…" takes that download,** as it is or mended by hand. It adds the sound novels beside the others, turns to the last, and says how many couldn't be read. It's refused if none is sound.

## Limits

Saving and Undo:

- **A file is the only backup.** Clearing the browser's site data loses every novel.
- **Undo keeps the last 200 steps.** Undoing a chapter that was inserted among empty ones turns to the last chapter.
- **Escape drops a name that's being typed on a sheet.** One that's still being typed when the page is closed is saved on the way out, as a title is. If the storage is full just then, no page is left to give the warning.
- **With two tabs, a reload may open the other tab's novel.** If the other tab deletes the open novel, a different one takes its place with no notice. Two tabs that save within a few milliseconds may lose one of the changes.
- **A very long title can stop "Save to a file",** with no word from the page. That was seen with 245 letters, and with 84 Chinese characters.

Damage:

- **A saved text that isn't whole JSON can't be told apart into novels,** as when it's cut short or has lost a quotation mark. Nor can one with no list of novels. All of it counts as unread, and the notice gives no count.
- **One novel that's copied out of the saved text is refused as a file.** It opens once `"stet_version":2,` is taken out.
- **A damaged text takes up room** in the browser's 5 MB or so until it's discarded. If there's no room for a copy, it stays where it is and is still offered, but changes can't be saved until there's room or it's discarded.

What the page says:

- **A twist "would hold to the end" even if one of its two people is about to leave,** since the tie only sleeps then.
- **"Simmering since" dates the uneasy triangle,** even if someone else was caught in it at first.
- **A double click on "Try it" can add two different steps,** since the card changes after the first click.

The screen, and large novels:

- **In high contrast, the chart loses its marks, its key and all but the open chapter's bars.** The name of a character who is chosen can't be read.
- **The board keeps its ties clear for up to 15 characters.** With more on stage every tie is straight, and may run under a portrait or another tie. So may one in a smaller window, or between portraits that were dragged close together.
- **Names on the board overlap** past about 25 characters on stage. In a window as small as 1,366 by 650, that starts at 14 if they're grouped by loyalty.
- **There's no limit on size.** A hand-made file of 10,000 chapters takes about three seconds to open, each time, and the work grows with the square of its length.

## What's proved

These hold for every story, whenever the code returns an answer. They don't rule out a panic, except in adding a character. The claims are in site/src/rules, but for those under "What the page does".

The proofs are about a story and what's found in it. **That the page shows those findings, words them rightly, saves a change and can undo it is only tested.** So is the count of a person's ties, which decides between equal linchpins and between equal twists.

**Triangles, camps and factions**

- The triangles found in a chapter are all the uneasy ones, and no others. Whoever is found to be caught between is an ally of the other two, who are enemies.
- When camps are declared, every alliance lies within one and every feud runs between them. Nobody is in both, and someone with no tie is in neither.
- Camps are declared whenever the cast has a feud and could be divided that way. No chapter has both camps and an uneasy triangle.
- Everyone on stage is in just one faction, perhaps alone. A faction has no feud inside, and is held together by alliances. Two allies are in different factions only if there's a feud between those factions. Which alliances go first is only tested.

**The linchpin**

- Reversing it would do what's claimed: that many triangles would settle or turn uneasy, and the cast would tangle or untangle. If people would change sides, no smaller group would do.
- If any reversal would untangle the cast, the linchpin's does. There's no linchpin only if no reversal would do anything.
- No other tie ranks above it, and the count of its equals is right. The ranking counts the people in the triangles that would turn over as the tie's two, plus one for each triangle. That this is the real headcount is only tested.

**Twists and trials**

- A twist is between two people on stage, and raises the tension. Making it would give just the tension, the newly uneasy triangles and the people caught between that were found for it.
- Every change to one tie that would raise the tension is a twist, and none would raise it more than the first. Each is listed once, in the order given above.
- In a trial each step is a note. Every other note, entrance, exit, title and name is as written, and the chapters before the earliest step are untouched.
- A new step changes that one tie and no other. It holds from its chapter until the pair's next note or step, wherever both are on stage.
- Adding or dropping a step leaves the others as they are, and they're all listed by chapter. That no step is saved before Keep, and that Keep saves what was shown, are only tested.

**Chapters and changes**

- A chapter's web has just the people on stage there, with the latest note about each pair of them.
- A chapter's findings come from its own web, and its turns are just the ties that begin, end or flip on stage, fall asleep or wake. A tie is marked as waking, and not as beginning, just when the earlier notes already had it.
- Wherever the notes change a tie with both its people on stage, that's a turn from what the earlier notes made of it, and the chapter is neither slack nor stalled.
- The slack and stalled stretches, and the chapters given for someone's time on stage, are just those that the rules above describe.
- A change to ties, cast or chapters leaves the earlier chapters as they were: their notes, webs, names, triangles, camps, turns, factions, linchpins, twists and scenes. The exceptions are a new name, and whatever speaks of the whole book, such as slack. This is proved for each kind of change that there is today.
- Changing a tie, or removing its note, loses no note about another. Adding, writing out, bringing in or deleting someone loses none that isn't about them. Removing an entrance or an exit loses only that note.
- Inserting or removing a chapter keeps the later notes and webs. A removed chapter's notes go to the next, unless that has its own about the same tie or person. Its title is lost, and so are the notes of a last chapter.
- Moving a tie's note changes only its chapter. The pair's notes keep their order, and every other note, entrance, exit, title and name stays.
- A move is refused just when it would leave the book, land on or pass another of the pair's notes, or reach back before the open chapter. The note that's named is the nearest in the way. A refusal, or the note's own chapter, changes nothing. Reading the number that's typed is only tested.
- The entrances and exits found for someone are just those that are noted, in order. Writing them out, bringing them in or removing one of those notes holds until their next, and changes nothing from there on.

**Names and novels**

- No story has a blank name, two people of one name, or a note about someone who is yet to be created. So a new character starts with no ties.
- Adding a character is refused only for a name that looks blank or taken, or when the novel has run out of numbers for them. Which names look alike is only tested.
- Giving out missing spots leaves nobody without one, moves nobody who has one, and changes nothing else. That the spots are apart is only tested.
- A story from the first release is mended to meet those rules. It loses only the notes about people yet to be created, and if its names were all sound it keeps them.
- Adding, changing or deleting a novel leaves the others on the shelf as they were. That's the shelf as one tab holds it.
- When a tab takes in what others have saved, each novel that they changed is as they left it, and every other is as this tab has it. The novels that are reported as overruled are just those that both changed, in different ways. Reading and writing the storage, and telling the writer, are only tested.
- Once a damaged text has been told apart into novels, each is read from its own part alone. Every one that's read goes on the shelf, and the others are counted. Telling them apart, and which of them can be read, are only tested.

**What the page does**

These are in site/src/app.stet and aside.stet, and rest on Stet's experimental model of a page.

- It deletes a novel, or discards an unread text, only after the writer has said yes to a question. That the question was about that novel or text is only tested.
- Setting a damaged text aside copies it exactly, and never over another copy. Discarding it removes no other text's copy.
- The rest of keeping a damaged text is only tested: that it does get set aside, that no other save writes over it, and that discarding it keeps the novels.

## What's checked as it runs

- An opened file, and what's read from the browser's storage, are tested against the rules on names and notes above, and a novel that breaks one isn't opened. What the first release saved in the browser is mended first.
- A change or a step has to name a chapter and people that exist, and a move a note that does. A change has to leave the notes and titles before the open chapter as they were, and a trial that's kept those before its earliest step. Otherwise it panics, and nothing is saved.

## What's only tested

Tests cover these things, and no proof does:

- That the page makes a change in the chapter that's open, and draws what the rules found. Page tests read back the board, the chart, the findings and the downloaded notes, against answers worked out by hand. Another makes each kind of change, and reads the earlier chapters back.
- The linchpin's whole ranking, against a slow model that tries every split of six people.
- The twists' whole ranking, against a slow model that makes every change among six people.
- Trials on the page: that "Try it" adds the step that it offers, what a trial outlasts, what waits for it, and what drops it. Drawn sessions check the saved story after every action, and the whole book before and after Keep.
- Moving a note on the page: what's typed, the refusals beside it, that it waits for a trial, and the keys. Drawn moves are held against a plain model, and each Undo against the text that was saved before.
- That the loop behind a tangle is found, is a true one and is the shortest, on examples and on generated webs.
- The wording, which people a prompt names, the count of a web's pieces, and the layouts. What's said of a tie is held against generated stories, and the notes against the page.
- That ties keep clear of portraits: every pair of up to 15 is measured and clicked in Chromium, and measured for drawn casts with deletions, long names and groups.
- That the tie under the pointer is named, and is the one that a click opens: at drawn places in casts of 5 to 30, and beside a crossing. The tests read what the pointer reaches in Chromium, and no screen reader has been tried.
- That mending an old story comes to an end, and that a hand-written story's findings can be worked out without a panic, on generated stories with extreme numbers.
- Damaged storage: generated shelves with damaged novels and numbers, a text cut short at every place, every label spoiled in turn (in a file too), storage that's full, and two tabs that take drawn turns at damage, changes, reloads and discarding.
- Full storage: two tabs take drawn turns at changing, starting and deleting novels as it fills and empties, against a plain model of what's saved, what's waiting and what's said.
- Dragging, touch, keys (in every field too), undo, saving, files and two tabs at once.

The largest novel tested has 30 characters, 435 ties and 87 chapters.

## The code

`stet test` runs the tests, some of them in Chromium, and `stet prove` proves the claims. `stet release` writes the site to site/dist.

- site/src/rules has the rules and the wording, with no vars or views. The longer lemmas are in its proofs folder, and `past` proves that earlier findings stand.
- site/src/views has the markup, each file with its styles and page tests.
- site/src has the page's state, in the files below.

| File | What it looks after |
|-|-|
| `desk` | The open chapter, what's selected, and any trial |
| `hand`, `commands` | Gestures on the board, and the keys |
| `edits` | Every change that a writer can make |
| `history` | Undo and Redo |
| `shelf` | This tab's novels, with any changes that are waiting to be saved |
| `stored` | The saved text in the browser's storage |
| `other_tabs` | Merging in what other tabs have saved |
| `damage`, `aside` | The texts that couldn't be read, and their copies |
| `warning`, `bookmark` | The warning of a failed save, and where the next visit starts |

A change goes from `edits` through `history` and `shelf` to `stored`. So a new kind of change needs a method on Story and a function in `edits`, and is then saved and undone like the rest.

The page uses Stet's look, icons, avatar, dialog, menus, tabs, toasts, tooltips, shortcuts, uploads, data_table, undo and sortable's dragging. These parts were left:

- extra/zoomable, because dragging and the arrow keys already mean other things on the board, which always fits its frame.
- extra/panes, because the margin has to drop below the board on a phone.
- extra/sortable's lists, because reordering chapters would change earlier ones.
- widgets/toasts for the warning of a failed save, because it has to go by itself once the save works, and only a toast with a second button can.
- storage's slot for the novels, because once a save has failed it can't take in another tab's.
- widgets/combobox, because people are picked on the board or from a list that shows them all.
