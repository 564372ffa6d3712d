# The Device Quirk Book

This is a web app in which a playback team keeps track of device faults and their workarounds. A *quirk* is odd behavior on particular televisions and players, and its *workaround* is a few settings with their values. Engineers describe quirks and attach them to device models, and a lead marks which models are still supported.

- The book assembles a settings sheet for each model, which you can read or download as JSON.
- When a model's quirks want different values for one setting, the book shows that *clash* with all of its quirks. It warns of a new one while it's being typed.
- A lead can *rule* on a clash, which gives the model a value until what its quirks ask of that setting changes.
- A lead can rename a setting in every quirk at once.
- The book shows which workarounds would be freed by dropping any models, so that a lead can retire them.
- It records who changed what.

NOTES.md has the rules, and says who may do what.

## Trying it
The app is written in Stet. The tests and `stet run --watch` need Node 22.15 or later.

1. **Start the server** from this folder. It saves the book in data/, and this example needs that book to be empty.

       ADMIN_EMAIL=you@example.com ADMIN_PASSWORD=a-long-password stet run --watch

2. **Sign in** at http://127.0.0.1:8081 with that address and password, and click "Load a sample book".
3. **Find a clash.** Click "Clashes" in the menu, which lists two. On the Kestrel 43K100, Q-1 wants `streaming.bufferingGoal` to be 10, and Q-2 wants it to be 45.
4. **Download a sheet.** Click "Kestrel 43K100", and then "Download". You get the file `Kestrel 43K100.json`, shown here on fewer lines. The clashing setting has no value until someone changes a quirk or a lead rules on it.

   ```json
   {
     "model": "Kestrel 43K100",
     "settings": {
       "live.catchUpRate": 1,
       "live.targetLatency": 18,
       "streaming.bufferBehind": 5,
       "streaming.rebufferingGoal": 8,
       "text.useNativeRenderer": false
     },
     "clashes": {
       "streaming.bufferingGoal": [
         {"quirk": "Q-1", "title": "App is killed when the buffer grows", "value": 10},
         {"quirk": "Q-2", "title": "Wi-Fi sleeps between segments", "value": 45}
       ]
     }
   }
   ```

5. **See what could go.** Click "Retire" in the menu, and tick "Halcyon Vista M7". The page shows that Q-7, "License renewal freezes the picture", would become unnecessary. Nothing has changed yet.
6. **Retire a workaround.** Click "Drop 1 model", and confirm. Q-7 is now ready to retire, so click "Retire…" beside it, and confirm. It's then on no sheet.

Everyone else joins by invitation, from the People screen. `stet run` prints the mail in place of sending it. Any admin can demote or disable another. The server also starts with no settings, but nobody can sign in until there's an admin.

## Writing a value
`true`, `false` and plain numbers such as `-0.5` are downloaded as Booleans and numbers. A value that only looks like one of those, such as `False`, `1.0` or `007`, is refused, since the book can't know which was meant. Write it plainly, or put it in double quotes, as in `"1.10"`, and what's inside them is downloaded as text. `""` is empty text, and other text takes no quotes.

That's all that the book recognizes. Every other value is text, exactly as typed and with no warning, so `1e3`, `null` and `'a'` are downloaded as the strings `"1e3"`, `"null"` and `"'a'"`.

## What's proved, and what's only tested
In short, these things are proved of the server:
- A model's sheet has just what its quirks ask for. A clash has every quirk that's in it, and has no value unless a lead's ruling stands.
- No supported model is ever attached to a retired workaround, even if a colleague attaches it at the last moment.
- Only a lead drops a model, retires a workaround, rules on a clash, renames a setting or deletes a model or a quirk.
- An edit to a model or a quirk is only accepted if it began from what's saved, and the history is never rewritten.

Some other rules are checked on every change, such as that a setting has one spelling and that a ruling lapses when it should.

Accounts are only tested. That includes that each has the right role, that an invitation ends for good when its sender is disabled or demoted, that visitors and people who have left see nothing, and that engineers can't tell anyone's email address. The page is only tested too, and so is writing the JSON file.

The rest of this section gives the detail. The proofs stop at what the server answers and saves, the planner's lists, and whether a value is downloaded as text. They take Stet's store and libraries at their word. So where a rule speaks of what someone *saw*, it's proved of what their page sent. That the page sends what it showed them is only tested.

### Proved of every change
These hold for changes in any order, including any kind that's added later.
- No supported model is ever attached to a retired workaround, so a colleague's late attachment counts.
- A retired quirk gains no model, and isn't edited except by a rename. It may keep dropped models that it already had.
- Only a lead renames a setting across the book, and no quirk is then left with the old name. A rename changes no value, model or attachment, and doesn't retire a quirk or bring one back.
- A name that was renamed away is remembered until a lead renames a setting to it, and meanwhile no quirk is added or edited to have it. Which spellings count as that name is only tested.
- Only a lead drops a model, supports one again, retires a workaround, or deletes a model or a quirk. That each account has the right role is only tested.
- A supported model or a workaround that's in use is never deleted.
- A quirk is never deleted while any model has it.
- A quirk isn't added or edited with a misleading value, such as `False` or `"reload"`. A rename keeps an old one. Which values count as those is only tested.
- Only a lead makes, replaces or removes a ruling. It's saved in their name, with a value that isn't misleading.
- Otherwise a ruling can only lapse, or go with its renamed setting, and a lapsed one is never revived.
- Each change to a model or a quirk raises its revision, which is how an old screen is recognized.
- A model or a quirk keeps its number, and no number is given out twice.
- The history is only added to, and in the caller's name.

### Proved of today's features
These hold whatever is in the book, but a new feature needs proofs of its own. A request that's called *accepted* here still has to pass the checks that follow the table, and it's only tested that a fair one does.

| What | Proved | Only tested |
|-|-|-|
| A model's sheet | It has one line for each setting that the model's quirks ask for, with every quirk that asks, and nothing from a retired or unattached one. A line is a clash exactly when they disagree. A clash has the value of that model's standing ruling for the setting, or else none, and any other line has the value that they agree on | The order of the lines, a ruling's reason, author and time, and showing a lapsed one |
| The list of clashes, and a quirk's own | Each clash on each model is listed under that model, with every quirk that asks for the setting. Nothing else is listed. A clash is marked as ruled only on the models where a ruling stands, and on all of those | That a clash is listed just once, its rulings' details, and the counts in the tables |
| The count of clashes | It isn't 0 while a supported model has an open clash | The exact number |
| The editor's warning | If the server answers, it names each other quirk that any of the settings goes against, on each of the models, unless a standing ruling there took that value into account | That it does answer, and warns of nothing else |
| Ruling, replacing or withdrawing | It's only accepted from a lead, for a clash, and if each model has just the demands and the ruling that they saw. Each then has the new value and reason, or no ruling. No other ruling changes, and no quirk, model or attachment | That a fair request is accepted, and which models the lead is told of |
| Renaming a setting | It's only accepted from a lead, for a different name, and if the quirks that have the setting are those that they saw. Each of those gets the new name, and no other quirk changes | That a fair request is accepted, and the history's entries |
| A renamed setting's old name | It leads to the new name, as do the names that led to it, and the new name is free. No other old name changes | What a refusal says, and at which field |
| Joining two settings | It's only accepted if the lead saw that it's a join with that setting. After any rename, the quirks ask just what they did of each standing ruling's setting, unless the lead saw that ruling as one that would lapse | That a fair request is accepted, and the dialog's lists of rulings and of models that would disagree |
| A renamed setting's rulings | They move to the new name with their value, reason, author and time. If a model has a ruling under each name, one is lost: it keeps a standing one over a lapsed one, and otherwise the renamed setting's. No other setting's ruling moves or is lost | That a join does lapse the rulings that were shown |
| Lapsing | After each save, a step lapses rulings. It only lapses one if what the model's quirks ask of its setting has changed | That it does lapse then, and the warnings and questions about what would lapse |
| The planner | It gets every workaround that's in use, each with exactly the supported models that are attached to it. A plan frees one exactly when some model needs it and all such models are chosen. It calls one ready exactly when some model has it and no supported one does, and lists apart just those that no model has | That the page passes on the right models, what "Retire all" sends, the statuses, and the "frees 2" hints |
| Retiring | It's accepted exactly when a lead asks, no supported model needs any of the quirks, and each is as they saw it. Just those are then retired | What the lead is told |
| Dropping | It's accepted exactly when a lead asks and each model is as they saw it. Just those are then dropped | What the lead is told |
| Bringing a quirk back, or deleting one | It's accepted exactly when the quirk is as it was seen, and for deleting, when it's retired, no model has it and a lead asks. It's then back, or gone | That no other quirk is touched, and which models the lead is told of |
| Supporting a model again, or deleting one | It's only accepted if the model is as the lead saw it. No workaround comes back that they didn't see, and a deleted model loses no quirk or standing ruling that they didn't see. Deleting removes its rulings and no others | That a fair request is accepted, and that no other model is touched |
| Editing a model or a quirk | It's only accepted if the form began from what's saved | That a fair edit is accepted, that no other is touched, and that the fields other than settings are saved as typed |
| Saving a workaround | Its names and values are saved as they were typed, apart from spaces at either end of a value | That a fair one is accepted |
| Downloading a value | A newly saved value that looks like a number or a Boolean is downloaded as text only if it was typed in quotes. Two different newly saved values are never downloaded alike. An old misleading one is downloaded as text, exactly as typed | That a newly saved value is downloaded as the very number or text that was typed, what counts as looking like a number or a Boolean, what a refusal offers, and the warning of an old value |
| Attaching, or adding a quirk | If it's accepted, each of the quirks is then on each of the models, and no other attachment comes or goes | That a fair request is accepted |
| Taking a quirk off a model | If it's accepted, just that attachment goes | That a fair request is accepted, and one from an old screen isn't |
| Keeping the attachments | None is lost when something is edited, dropped, retired, brought back or supported again. Deleting a model removes only its own, and deleting a quirk removes none | |

### Checked on every change
These are tested, but not proved. A change that breaks one isn't saved.
- A ruling only stands while the model's quirks ask just what they did when it was made. A save that would leave an outdated ruling standing is stopped, and this check is proved to miss none.
- No ruling lapses for any other reason.
- A setting has one spelling, and a workaround has 1 to 30 settings and names none twice. The search for another spelling is proved to miss none, but which names count as alike is only tested.
- A newly saved value has no character that can't be seen.
- An attachment has its quirk and its model, and a ruling has its model.
- The history has a new entry about each model and quirk that changed, or that gained or lost an attachment, or whose rulings changed. What the entry says is only tested.
- A model isn't given another's name, and only a lead sets someone else's name.
- Nobody joins by an invitation whose sender is disabled, or has a lower role than when they sent it.

### The tests
Most tests are scenes, which run the real page against the real server. They include races between two people, lost replies and crashes.
- src/book.tests has three people take made-up steps from screens that go out of date, and compares the server with a plain model of the book after each. src/invitations.tests does the like for invitations.
- src/quirks.tests takes 11,110 short values from saving to the download.
- Some scenes start from src/old_book/, which earlier builds saved.
- src/sample.tests follows the example above.
- test/large_book.py checks the built server's answers on a large book.

## How fast it is
test/large_book.py fills a book with 500 models, 1,000 quirks and 20,000 attachments, and then adds 15,000 rulings of the greatest length. These are its times on a machine with 8 cores.

| What | Seconds |
|-|-|
| The slowest query, before there are rulings | 0.04 |
| The slowest query, with the rulings | 0.2 |
| An edit that lapses nearly all of them | 0.7 |
| Renaming a setting that's ruled on every model | 0.1 |
| Renaming a setting that all 1,000 quirks have | 1.2 |
| Showing a join that would lapse 500 rulings | 0.05 |
| Making that join | 0.9 |

Timed by hand in Chromium with no rulings, each main screen opened in under a second. The Clashes screen slows with the number of clashes, though, and took 27 seconds with about 12,000.

## Working on it
    stet prove             # proves the claims
    stet test --scripts    # runs the tests, and then the built server
    stet accept            # records the stored types, after they change

AGENTS.md lists what a change has to take care of.
- src/ is the server. Start with state.stet, rules.stet and access.stet. meaning.stet defines the words that the claims use. No table is `Private`, since everyone who is signed in may read the whole book.
- share/ is what the page uses too, including sheet.stet, clash.stet, value.stet and plan.stet.
- site/src/ is the page, which starts in app.stet.
- The scenes are in src/, filed by subject. helpers.tests has the steps that they share, and fixtures.tests has the books that they start from.

The page uses Stet's data table, code view, dialogs, tabs, toasts, comboboxes and command palette. It leaves out these parts:
- extra/sortable, since putting quirks in order would suggest that one of them wins a clash.
- extra/diff_view, since an edit is a few values, which read better as "20 → 30".
- extra/panes and tree_view, since nothing is nested or needs resizing.
- Menus and tooltips, since the few buttons on each screen all fit in view.
- MultiSelect on the Retire screen and in the ruling dialog, where a list of boxes can show what each model would free, or the ruling that it has.

## Putting it online
Stet's pages are experimental, and `stet doc KNOWN.pages` lists their known bugs.

For a hosting service, run `stet release --verify --target x86_64-linux-gnu` and then `stet deploy docker`, which adds a Dockerfile and out/backup. Ship everything in out/, and give it these settings. `stet doc DEPLOY BACKUPS` has the rest.
- HOST=0.0.0.0 serves other machines, and PORT is 8080 by default. HOSTS lists the names that people call it by, separated by commas, such as notes.example.com or a router's nas.lan or nas.fritz.box. The server refuses any other, apart from an address or a local name such as localhost.
- STET_BEHIND_PROXY=https says that a proxy in front of it handles TLS. With no proxy, as on a local network, set it to `none`. Passwords and cookies then travel unencrypted.
- DATA is the folder that it saves in, which has to be on a disk that lasts. After the first start, set DATA_THERE=1, so that it won't start empty if that disk is missing. Back it up with `out/backup --from FOLDER --to NEW_FOLDER`, and never with cp.
- ADMIN_EMAIL and ADMIN_PASSWORD add an admin. Use an address that's yours, since its mail can reset the password. If no admin can sign in, a new address adds another.
- SMTP is the mail relay's HOST:PORT, and SMTP_LOGIN is user:password@HOST if it needs a login. MAIL_FROM is the sender's address, and SITE_URL is where a mail's links lead.

### What an older book doesn't know
Renames that were made before the book remembered old names don't count, so those names can still be typed.

An invitation that was sent before the book recorded senders doesn't end when its sender is disabled or demoted. Delete any such invitations on the People screen, or send them again.
