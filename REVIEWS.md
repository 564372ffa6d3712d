# Reviews

## 2027-01-09, after renaming a setting was added (879c91e)
I found one small bug, in the editor's warnings. I found no wrong sheet or download, no lost save, and no way to retire a workaround that's needed.

### What I tried
- **The built server:** 6,000 random steps, whose sheets I compared with a model of my own. They had 626 renames, 144 of them joins, and 654 rulings, and I killed and restarted the server after every 500. Also 100 races of retiring against attaching, 100 of two renames, a visitor's calls, and invisible characters in values and in models' names.
- **Scenes:** a rename while an editor, a draft or a ruling dialog is open, and during a reload, a late request, a restart or a demotion. Also two people changing and removing one row, and a colleague attaching a quirk while the lead is asked to retire it.
- **Chromium:** downloads of odd values and names, bad addresses, the rename dialog on a phone, a sheet of 2,400 settings, and books with many clashes.

### Bugs
1. **The editor says that a workaround can be saved when it names a setting twice, in two spellings.** Nothing wrong is saved.
   - Input: Acme Box has one quirk with `buffer = 10`, another with `buffer = 45`, and a ruling of 20. Edit the second, change 45 to `50`, and add a row `Buffer = 1`.
   - Right answer: no warning of a clash or a lapse. NOTES.md says that names that differ only in capitals are the same setting, and that the editor warns of neither while a setting is typed twice.
   - What it did: it showed "1 ruling would lapse: buffer on Acme Box" and "This workaround would be in 1 clash. You can still save it". Save was then refused, with "This workaround already has that setting."

### For the owner to decide
I saw each of these, and the rules allow them. The ones that could hurt most come first. All but the last three start from the book in the renaming ticket.

1. **Should the book warn of a name that has been renamed away?** An engineer is typing a new quirk for the Box with `retry = 9`, and is warned that it clashes with Q-1's 3. A lead renames `retry` to `net.retries`. The warning goes, the quirk is saved, and the Box's sheet has both `net.retries = 3` and `retry = 9`, with no clash. The same happens if someone types an old name later, out of habit.
2. **Should a join name the clashes that it would make?** Add a quirk with `retry = 3` to the Stick, and rename `retyr` to `retry`. The dialog lists only Q-4, and says that rulings will lapse. The Stick's sheet had two values and now has an open clash, so its player gets neither. Only editing the quirks one by one can part the settings again. This goes with open question 3 in NOTES.md.
3. **Should a rename be refused if it has become a join since the lead looked?** The lead types `goal` for `maxbuffer`, and sees no warning. Just before they confirm, an engineer adds a quirk with `goal = 1` to the TV. The rename is accepted, the TV's ruling lapses for good, and the lead is only told "Renamed maxbuffer to goal."
4. **Should a change be refused if it would lapse a ruling that the person wasn't told of?** An engineer is asked "Take Q-2 off Acme Box?", and a lead then rules on the Box's clash. A minute later the question still doesn't mention it, and confirming lapses the ruling for good. NOTES.md names this gap.
5. **Should a join hide the lapsed ruling that a sheet is showing?** A model's `retry` clash shows a lapsed ruling of 8. The model also has an older lapsed ruling of 7 for `retyr`, which none of its quirks asks for any more. After `retyr` is renamed to `retry`, the clash shows the 7, and the 8 is only in the history. This is open question 2 in NOTES.md.
6. **Should more values be refused as lookalikes?** `“1.10”` in curly quotes, as pasted from a document, is downloaded as text with those quotes in it. `−5` with a typographic minus, `1e3` and `null` are downloaded as strings. None gets a warning, as README.md says.
7. **Does the Clashes screen need pages?** It draws every clash at once. With 150 models, 300 quirks and 1,660 clashes it opened in 3 seconds. With 500 models, 1,000 quirks and 11,881 clashes it took 27 seconds, and a keystroke in its ruling dialog took nearly 3. The other screens that I timed took at most 1.2 seconds.

## 2027-01-09, a second look, where the first didn't (f43e50f)
I found one bug, by which a ruling lapses before its warning has been in view. I found no wrong sheet or download, no lost save, and no way to retire a workaround that's needed.

### What I tried
- **Accounts:** a lead inviting or deleting people above them, an address that's taken or malformed, old links, 100 races of two admins demoting each other, restarts with other admin settings, a disabled person's open tab, and a session that ends during a ruling.
- **The data folder:** a file cut short, emptied, missing or with one bit changed, the folder replaced while in use or reached through a link, and a second server on it. Each time, it kept every quirk or refused with an error. I couldn't try backups, since this copy of Stet lacks what `stet deploy docker` needs.
- **The page:** the keyboard, searches, markup in a title, drafts across models and accounts, Back after saving, leaving during a slow save, two people editing one model, a clash that splits during a ruling, downloading offline, and 2,400 random steps by two people.
- **Size:** dropping 101 models and retiring 367 quirks at once, and 20 open tabs on a book with 100,000 attachments, where a save reached those that I watched within 2.3 seconds. With 100 quirks of 30 settings on each of 500 models, the slowest query took 2.9 seconds.

### Bugs
1. **Pressing Enter in the editor lapses a ruling unasked, when the warning is below the bottom of the window.**
   - Input: Acme TV has Q-1 with `buffer = 10`, Q-2 with `buffer = 45` and seven more settings after it, and a ruling of 20. In a window of 1366 × 768, edit Q-2, change 45 to `46`, wait a second or two, and press Enter. At 1366 × 650 it happens with six settings in all, and at a phone's 390 × 700 with two.
   - Right answer: the person is told that the ruling would lapse, and can stop. NOTES.md says that before a quirk is saved, "the page names the rulings that would lapse, and the person may go ahead". A lapse can't be undone.
   - What it did, in Chromium: the warning was drawn out of sight, and no question was asked. The quirk was saved, the ruling lapsed, and the TV's `buffer` lost its value. The quirk's screen, which came next, didn't mention the lapse.

### For the owner to decide
I saw each of these, and the rules allow them. The ones that could hurt most come first.

1. **Should disabling someone end the invitations that they sent?** An admin invites a second address of their own as an admin, and is then disabled. The link still works, and gives them an admin's account. The People screen lists the invitation, but not who sent it.
2. **Should the history keep a description's old text?** Anyone can clear or overwrite "What happens", which may be the only record of how to reproduce a fault. The history says just "Changed the description", and the page has no way to get it back.
3. **Should people's names be unique, and open to correction?** Someone can be invited under a colleague's name, and the history then can't tell them apart. No name can be changed once its invitation is accepted, and the first admin is always "Admin".
4. **Should a lead be able to enable an engineer whom an admin disabled?** Today they can. NOTES.md only says who may disable one.
5. **Should a new quirk be stopped while a model's name is typed but not picked?** Type `Acme Box` in "Find models", and click "Add to the book". The quirk is saved on no model, which its screen does then say.
