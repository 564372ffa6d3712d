# The Device Quirk Book

A playback team's reference of device faults and their workarounds. Engineers describe quirks, give each a workaround as settings and values, and attach them to device models. The book then:

- assembles a settings sheet for each model, to read or to download as JSON;
- shows every clash with all of its quirks, and warns of a new one while it's being typed;
- shows which workarounds would be freed by dropping any models, so that a lead can retire them;
- records who changed what.

NOTES.md has the rules, who may do what, and the open questions.

## Starting it
It's written in Stet. The tests and `stet run --watch` need Node 22.15 or later.

    ADMIN_EMAIL=you@example.com ADMIN_PASSWORD=a-long-password stet run --watch

Open http://127.0.0.1:8081 and sign in with those. The overview offers a sample book. People join only by invitation, from the People screen, and `stet run` prints the mail. The server also starts with no settings, but nobody can sign in until there's an admin. Any admin can demote or disable another.

    stet prove             # proves the claims
    stet test --scripts    # runs the tests, and then the built server
    stet accept            # records the stored types, after they change

## What's proved, and what's only tested
| Rule | Proved | Only tested |
|-|-|-|
| No supported model is ever attached to a retired workaround | For every mutation, in any order, so a colleague's late attachment counts. The check before retiring refuses exactly when a supported model is attached | That an allowed retirement is then saved, and what the lead is told |
| Only a lead drops a model, supports one again, retires a workaround or deletes a model or a quirk | For every mutation | That each account has the right role |
| A supported model or a workaround that's in use is never deleted | For every mutation | |
| A sheet shows every setting that its quirks ask for, with every quirk that asks, and nothing from a retired one | For `sheet.assemble`, on any list of quirks | Finding a model's quirks, and drawing the sheet |
| A setting has a value only if all of its quirks agree on it, and is a clash otherwise, whatever their order | For `sheet.assemble` | The list of all clashes, the editor's warning, and the JSON file |
| A plan frees a workaround exactly when some model needs it and all such models are chosen | For `Plan.new` | Finding the supported models that need each workaround, and the "frees 2" hints |

These are checked on every change, and tested, but not proved: a setting has one spelling, an attachment has its quirk and its model, and the history is only added to. The rest is only tested: what the history says, that stale edits and decisions are refused, that visitors and people who have left see nothing, and the whole page.

The tests include races between two people, lost replies, crashes, and a comparison with a plain model of the book. test/large_book.py runs the built server on 500 models, 1,000 quirks and 20,000 attachments, where the slowest query took about 60 ms. The page hasn't been timed at that size.

## Finding your way
- src/ is the server. Start with state.stet, rules.stet and access.stet. No table is `Private`, since everyone who is signed in may read the whole book.
- share/ is what the page uses too, including sheet.stet and plan.stet.
- site/src/ is the page, which starts in app.stet.

The page uses Stet's data table, code view, dialogs, tabs, toasts, comboboxes and command palette. It leaves out these parts:
- extra/sortable, since putting quirks in order would suggest that one of them wins a clash.
- extra/diff_view, since an edit is a few values, which read better as "20 → 30".
- extra/panes and tree_view, since nothing is nested or needs resizing.
- Menus and tooltips, since the few buttons on each screen all fit in view.
- MultiSelect on the Retire screen, where a list of boxes can show what each model would free.

## Putting it online
Stet's pages are experimental, and `stet doc KNOWN.pages` lists their known bugs.

For a hosting service, run `stet release --verify --target x86_64-linux-gnu` and then `stet deploy docker`, which adds a Dockerfile and out/backup. Ship everything in out/, and give it these settings. `stet doc DEPLOY BACKUPS` has the rest.
- HOST=0.0.0.0 serves other machines, and PORT is 8080 by default. HOSTS lists the names that people call it by, separated by commas, such as notes.example.com or a router's nas.lan or nas.fritz.box. The server refuses any other, apart from an address or a local name such as localhost.
- STET_BEHIND_PROXY=https says that a proxy in front of it handles TLS. With no proxy, as on a local network, set it to `none`. Passwords and cookies then travel unencrypted.
- DATA is the folder that it saves in, which has to be on a disk that lasts. After the first start, set DATA_THERE=1, so that it won't start empty if that disk is missing. Back it up with `out/backup --from FOLDER --to NEW_FOLDER`, and never with cp.
- ADMIN_EMAIL and ADMIN_PASSWORD add an admin. Use an address that's yours, since its mail can reset the password. If no admin can sign in, a new address adds another.
- SMTP is the mail relay's HOST:PORT, and SMTP_LOGIN is user:password@HOST if it needs a login. MAIL_FROM is the sender's address, and SITE_URL is where a mail's links lead.
