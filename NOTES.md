# Notes
There are no open questions.

The rules are by subject. **A rule in bold must always hold.** The others are what the app does today, where SPEC.md and README.md don't say.

## People
**Each role may do just what this table says.**

| | Visitor | Engineer | Lead | Admin |
|-|-|-|-|-|
| Read the whole book, and try out dropping models | | yes | yes | yes |
| Add and edit models and quirks, whoever wrote them | | yes | yes | yes |
| Attach a quirk to a model, or take it off | | yes | yes | yes |
| Bring a retired workaround back | | yes | yes | yes |
| Drop a model, or support it again | | | yes | yes |
| Retire a workaround | | | yes | yes |
| Rule on a clash, and replace or withdraw anyone's ruling | | | yes | yes |
| Rename a setting across the book | | | yes | yes |
| Delete a dropped model or a retired quirk | | | yes | yes |
| See email addresses, and invite or disable engineers | | | yes | yes |
| Give out roles | | | | yes |

- **Nobody joins by an invitation whose sender has since been disabled or demoted.** It ends for good, as a deleted one does. The sender is whoever invited that address last.

## Working together
- **Nobody's edit silently overwrites someone else's.**
- **Nobody drops, retires or deletes something that has changed since they saw it.**
- **Every change to the book is in its history, under the name of whoever made it, and the history is never rewritten.**

## Models and quirks
- A new model is supported until a lead drops it.
- A model can't be given another's maker and name, whatever their capitals, their spacing or any invisible characters. Letters of different alphabets that look alike still make different names.
- A new quirk that hasn't been saved is kept on the device, with its models.
- A lead can load the sample only into a book with no models and no quirks. Even there, it's refused if one of its settings' names was renamed away.

## Settings and values
- **A workaround has at least one setting, and names none twice.**
- **A clash can't hide behind capitals, `_` or `-`: the book has one spelling for each setting.** A second spelling is refused. **Any other difference, such as a typo, makes another setting.** So `abr = false` and `abr.maxHeight = 720` don't clash, and the download's names are flat.

The rules for values cover a ruling's value too. A *lookalike* is true or false in any capitals, or digits with at most one point and perhaps `+` or `-` in front.
- **No newly saved lookalike is downloaded as a string unless it was typed in quotes.** Without quotes, it's refused at its field unless it's `true`, `false` or a plain number, and the message offers its plain form, if it has one, and the value in quotes. A plain number has at most 15 characters, no `+`, digits on both sides of any point, and no zero that adds nothing.
- **Two newly saved values are downloaded alike only if they're written alike.** So one pair of double quotes, with none inside, is refused around anything but a lookalike or empty text. Quotes count toward a value's 200 characters.
- Values are compared as they're written, apart from spaces at either end. So `30` clashes with `"30"`, and `-0` with `0`.
- A value is refused if it has a character that can't be seen, such as a zero-width space, or a tab or a no-break space inside it.
- A value that's already saved is downloaded as a new one would be. If it would now be refused, it's downloaded as text, exactly as typed, and its sheets and its quirk's screen warn of that. Any edit to the quirk has to put it right, but a rename leaves it as it is.

## Sheets and clashes
A *demand* is the value that one quirk asks for a setting. A setting's demands on a model come from the quirks that are in use there.
- **A model's sheet has every setting that its quirks ask for, apart from retired ones, and nothing else.**
- **When a setting's demands on a model differ, that's a clash. Ruled or open, it's shown with every quirk that asks for the setting.**
- **A clash is never settled by what was saved last, or by a majority. Unless a ruling stands, the setting has no value, on the screen or in the download.**
- Ruled clashes are listed apart from open ones. Every count of clashes, and the overview's list, takes only open ones.
- A download has a ruled setting in `settings` and in `rulings`, with the lead's name, and not in `clashes`. With no standing ruling it has no `rulings`.

## Rulings
A ruling *stands* until it lapses, or a lead replaces or withdraws it.
- **A setting whose quirks disagree has a value only if a lead ruled that value for that model, seeing exactly those demands, and they haven't changed since.** A lead may rule for any of a clash's models, with one side's value or a compromise, and a reason of up to 500 characters. Withdrawing the ruling reopens the clash.
- **A ruling lapses the moment that its demands change, and at no other time. Undoing the change doesn't revive it.**
- **A ruling changes no other setting, no other model's sheet, and nothing about what can be retired.**
- **Ruling, replacing and withdrawing are refused, for all of the ticked models, if the demands or the ruling on any differ from what the lead saw. The lead is told which.** It doesn't matter if a model's name or a quirk's title changed meanwhile, or if the demands changed and changed back.
- A sheet shows a lapsed ruling whenever its setting clashes, and a lead can start from it, but can't withdraw it. Ruling again takes its place for good, even if the new ruling is withdrawn.
- A model's history has each ruling, replacement, withdrawal and lapse. A lapse is in the name of whoever caused it.

## Warnings
- The page asks whether to go ahead, and names the rulings that would lapse, before a quirk is saved, attached or taken off. It asks whatever the editor is showing, and cancelling saves nothing and keeps what was typed. It looks as the button is pressed, so a ruling that's made after that lapses with no warning. So does one that's lapsed by retiring a quirk, bringing one back or supporting a model again.
- The editor doesn't warn of a clash whose ruling would still stand.
- While a setting is typed twice, in any spellings, or has a value that would be refused, the editor warns of no clash or lapse over it, since the workaround can't be saved like that.

## Renaming a setting
- A lead renames a setting from the screen of any quirk that has it. The new name is any valid one but exactly the old one, and may differ only in capitals, `_` or `-`.
- **A rename happens in every quirk that has the setting, retired or not, or in none.** It's a change to each of them, so someone who is retiring, editing or ruling from an older screen has to look again.
- **It changes no value, and nothing about which models have a quirk, or what is or can be retired.**
- **It's refused if the quirks that have the setting aren't those that the lead saw.** It doesn't matter if one was otherwise edited, retired or brought back meanwhile.
- **A name isn't a change of demands, so a ruling stands through a rename.** The setting's rulings, standing or lapsed, go with it, and keep their value, reason, author and time.
- A rename adds an entry with both names to the history of each of its quirks, and of each model that had a ruling for the setting.
- **A name that was renamed away comes back into the book only by a lead's rename,** of any setting to that name. Until then it's refused at its field when a quirk is added or edited, whatever its capitals, `_` or `-`, and even when no quirk has its setting any more. The message gives that setting's name today. A rename that changes only capitals, `_` or `-` renames nothing away, so a setting's only quirk can still respell it.

### Joins
A *join* is a rename to a name that the book already has, which has to be spelled the book's way. The two are then one setting.
- **A rename never makes a join, or lapses a ruling, that the lead wasn't shown.** They're shown each ruling that would lapse, and each model whose quirks ask for both names and would then disagree. If on arrival the join or such a ruling is new to them, even a ruling that was only replaced, it's refused, and they're told to look again. It's accepted if fewer rulings would lapse, or more models would disagree, though the dialog says that things have changed.
- **A join changes the demands on a model whose quirks ask for both names, so a ruling on either lapses there, in the name of whoever renamed it.**
- A quirk that has both names stops a join, even if its two values agree. The lead is told which quirks to edit first.
- If a model has a ruling for each of the two, it keeps one that stood over one that had lapsed, and otherwise the renamed setting's. Its history names the other.

## Retiring and deleting
- **No supported model is ever attached to a retired workaround.** So a model that's supported again brings back its retired workarounds. The lead is shown which, and has to agree.
- **A workaround can be retired only when no supported model needs it. That's decided when the lead presses the button, and counts a model that a colleague attached a moment before.**
- **A retired workaround can't be attached to anything until it's brought back.** Nor can it be edited, apart from a rename. It keeps its dropped models as a record of what it was for. Anyone may take it off one, and it then doesn't come back with that model.
- **Trying out which models to drop changes nothing.**
- A quirk that's in use and on no model at all has the status "On no model". The overview and the planner list these apart, and leave them out of what's ready and out of "Retire all", unless one loses its last model just as the lead confirms. A lead can still retire one by itself.
- **Only a dropped model or a retired quirk can be deleted.**
- **Deleting a quirk never takes it from a model. It's refused while any model has it, even a dropped one, and the lead is told which do.**
- Deleting a model takes its attachments off, and each of those is in the history. Its rulings go too, with no entries of their own. It's refused if its standing rulings aren't those that the lead saw.
