# Notes

## Open questions
The brief and the tickets are silent on these. Each says what the app does until the owner decides otherwise.

1. **Should a join be refused if a model would disagree that the lead wasn't shown?** Today it's accepted, so long as they were shown the join itself and each ruling that lapses. The dialog says that things have changed, and offers another look.
2. **Should the sample load under today's names?** Today it's refused if one of its names was renamed away, even though the book is empty.

## Rules that always hold

### Who may do what
| | Visitor | Engineer | Lead | Admin |
|-|-|-|-|-|
| Read the whole book, and try out dropping models | | yes | yes | yes |
| Add and edit models and quirks, whoever wrote them | | yes | yes | yes |
| Attach a quirk to a model, or take it off | | yes | yes | yes |
| Bring a retired workaround back | | yes | yes | yes |
| Drop a model, or support it again | | | yes | yes |
| Retire a workaround | | | yes | yes |
| Rule on a clash, and replace or withdraw anyone's ruling | | | yes | yes |
| Rename a setting across the book | | | yes | yes |
| Delete a dropped model or a retired quirk | | | yes | yes |
| See email addresses, and invite or disable engineers | | | yes | yes |
| Give out roles | | | | yes |

Nobody joins by an invitation whose sender has since been disabled or demoted.

### Sheets and clashes
- A model's sheet has every setting that its quirks ask for, apart from retired ones, and nothing else.
- When two of a model's quirks want different values for a setting, that's a clash. Ruled or open, it's shown with every quirk that asks for the setting.
- A clash is never settled by what was saved last, or by a majority. Unless a ruling stands, the setting has no value, on the screen or in the download.
- A clash can't hide behind capitals, `_` or `-`: the book has one spelling for each setting. Any other difference, such as a typo, makes another setting.
- A workaround has at least one setting, and names none twice.

### Rulings
A setting's *demands* on a model are the quirks in use there that ask for it, each with its value.
- A setting whose quirks disagree has a value only if a lead ruled that value for that model, seeing exactly those demands, and they haven't changed since.
- So a ruling lapses the moment that its demands change, and at no other time. Undoing the change doesn't revive it.
- A ruling changes no other setting, no other model's sheet, and nothing about what can be retired.
- Ruling, replacing and withdrawing are refused, for all of the ticked models, if the demands or the ruling on any differ from what the lead saw. The lead is told which.

### Renaming a setting
- A rename happens in every quirk that has the setting, retired or not, or in none.
- It changes no value, and nothing about which models have a quirk, or what is or can be retired.
- It's refused if the quirks that have the setting aren't those that the lead saw.
- A name that was renamed away comes back into the book only by a lead's rename.
- A rename never makes a join, or lapses a ruling, that the lead wasn't shown.
- A name isn't a change of demands, so a ruling stands through a rename. Joining two settings does change them on a model whose quirks ask for both, so a ruling on either lapses there, in the name of whoever renamed it.

### Values
A *lookalike* is true or false in any capitals, or digits with at most one point and perhaps `+` or `-` in front. These rules cover a ruling's value too.
- No newly saved lookalike is downloaded as a string unless it was typed in quotes.
- Two newly saved values are downloaded alike only if they're written alike.

### Retiring
- No supported model is ever attached to a retired workaround.
- So a workaround can be retired only when no supported model needs it. That's decided when the lead presses the button, and counts a model that a colleague attached a moment before.
- So a retired workaround can't be attached to anything until it's brought back.
- Deleting is no way round this. Only a dropped model or a retired quirk can be deleted.
- Deleting a quirk never takes it from a model. It's refused while any model has it, even a dropped one, and the lead is told which do.
- Trying out which models to drop changes nothing.

### Working together
- Nobody's edit silently overwrites someone else's.
- Nobody drops, retires or deletes something that has changed since they saw it.
- Every change to the book is in its history, under the name of whoever made it, and the history is never rewritten.

## Other rules

### Decided by the owner
- A lead may rule on a clash, for any of its models, with one side's value or a compromise, and a reason of up to 500 characters. Any lead may replace the ruling, or withdraw it, which reopens the clash.
- Ruled clashes are listed apart from open ones. Every count of clashes, and the overview's list, takes only open ones.
- A download has a ruled setting in `settings` and in `rulings`, with the lead's name, and not in `clashes`. With no standing ruling it has no `rulings`.
- Until someone rules again, a sheet shows a lapsed ruling whenever its setting clashes, and a lead can start from it.
- Before a quirk is saved, attached or taken off, the page names the rulings that would lapse, and asks whether to go ahead. It asks whatever the editor is showing, and cancelling saves nothing and keeps what was typed. The editor doesn't warn of a clash whose ruling would still stand.
- A model's history has each ruling, replacement, withdrawal and lapse. A lapse is in the name of whoever caused it.
- `-0` is a plain number, so it clashes with `0`.
- A quirk that's taken off its last model just as the lead confirms "Retire all" may be retired, since anyone can bring it back.
- A model that's supported again brings back its retired workarounds. The lead is shown which, and has to agree.
- People join by invitation. Disabling or demoting someone ends, for good, each invitation that they sent and that hasn't been accepted, as deleting it does. The sender is whoever invited that address last.
- Anyone may take a retired quirk off a dropped model. It then doesn't come back with that model.
- There's no warning of lapses before a quirk is retired or brought back, or a model is supported again.
- A lead renames a setting from the screen of any quirk that has it. The new name is any valid one but exactly the old one, and may differ only in capitals, `_` or `-`. If the book already has it, it has to be spelled the book's way, and the two are then one setting.
- Before a join, the lead is shown each ruling that would lapse, and each model whose quirks ask for both names and would then disagree. If on arrival it would make a join or lapse a ruling that they weren't shown, it's refused, and they're told to look again.
- A quirk that has both names stops a join, even if its two values agree. The lead is told which quirks to edit first.
- If a model has a ruling for each of two joined settings, it keeps one that stood over one that had lapsed, and otherwise the renamed setting's. Its history names the other.
- A name that was renamed away is refused at its field, whatever its capitals, `_` or `-`, when a quirk is added or edited. The message gives that setting's name today. A lead can still rename any setting to the old name, which frees it.
- A renamed setting's rulings, standing or lapsed, go with it, and keep their value, reason, author and time.
- A rename adds an entry with both names to the history of each of its quirks, and of each model that had a ruling for the setting.
- Dots don't mean nesting. So `abr = false` and `abr.maxHeight = 720` don't clash, and the download's names are flat.
- There's no limit on what one person adds.

### The rest
- A new model is supported until a lead drops it.
- A model can't be given another's maker and name, whatever their capitals, their spacing or any invisible characters. Letters of different alphabets that look alike still make different names.
- A quirk's number, such as Q-7, is never given to another quirk.
- Setting names that differ only in capitals, `_` or `-` are the same setting, so the second spelling is refused.
- While a setting is typed twice, in any spellings, or has a value that would be refused, the editor warns of no clash or lapse over it, since the workaround can't be saved like that.
- A quirk that's in use and on no model at all has the status "On no model". The overview and the planner list these apart, and leave them out of what's ready and out of "Retire all". A lead can still retire one by itself.
- A retired quirk can't be edited, apart from having a setting renamed across the book. It keeps its dropped models as a record of what it was for, unless someone takes it off them.
- Deleting a model takes its attachments off, and each of those is in the history. Its rulings go too, with no entries of their own. It's refused if its standing rulings aren't those that the lead saw.
- A ruling isn't refused because a model or a quirk was renamed meanwhile, or because the demands changed and changed back before it arrived.
- A rename isn't refused because one of its quirks was edited, retired or brought back meanwhile, if the same quirks still have the setting and it does nothing unseen. Nor is a join that has come to lapse fewer rulings. A ruling that was replaced meanwhile counts as unseen.
- A rename is a change to each of its quirks, so someone who is retiring, editing or ruling from an older screen has to look again.
- A rename that changes only capitals, `_` or `-` renames nothing away, so a setting's only quirk can still respell it.
- A name stays renamed away even when no quirk has its setting any more.
- A lapsed ruling can't be withdrawn. Ruling again takes its place for good, so it doesn't show again if the new one is withdrawn.
- When a quirk is saved, attached or taken off, the page looks for rulings that would lapse as the button is pressed. One that's made after that lapses with no warning.
- A new quirk that hasn't been saved is kept on the device, with its models.
- Values are compared as they're written, apart from spaces at either end. So `30` and `"30"` clash.
- A value is refused if it has a character that can't be seen, such as a zero-width space, or a tab or a no-break space inside it.
- In a downloaded sheet, `true`, `false` and plain numbers have no quotes. A plain number has at most 15 characters, no `+`, digits on both sides of any point, and no zero that adds nothing.
- Any other lookalike is refused at its field. The message offers its plain form, if it has one, and the value in double quotes.
- A lookalike in double quotes is text, and is downloaded without the extra quotes. `""` is empty text. That goes for one that's already saved too. The quotes count toward a value's 200 characters.
- Anything else in one pair of double quotes, with none inside, is refused as needing no quotes. Every other value is text, as typed.
- A value that's already saved and would now be refused is downloaded as text, exactly as typed, and its sheets and its quirk's screen warn of that. Any edit to the quirk has to put it right, but a rename across the book leaves it as it is, with its warning.
- A lead can load a made-up sample, but only into a book with no models and no quirks.
