# Notes

## Open questions
The brief is silent on these. Each says what the app does until the owner decides otherwise.

1. **Should `-0` be refused?** Today it's a plain number, and is downloaded as `-0`. It clashes with `0`, though many players read the two alike.
2. **Should the server refuse to retire a quirk that's on no model along with others?** Today only the page leaves it out of "Retire all". So one that's taken off its last dropped model just as the lead confirms is still retired.

## Rules that always hold

### Who may do what
| | Visitor | Engineer | Lead | Admin |
|-|-|-|-|-|
| Read the whole book, and try out dropping models | | yes | yes | yes |
| Add and edit models and quirks, whoever wrote them | | yes | yes | yes |
| Attach a quirk to a model, or take it off | | yes | yes | yes |
| Bring a retired workaround back | | yes | yes | yes |
| Drop a model, or support it again | | | yes | yes |
| Retire a workaround | | | yes | yes |
| Delete a dropped model or a retired quirk | | | yes | yes |
| See email addresses, and invite or disable engineers | | | yes | yes |
| Give out roles | | | | yes |

### Sheets and clashes
- A model's sheet has every setting that its quirks ask for, apart from retired ones, and nothing else.
- When two of a model's quirks want different values for a setting, that's a clash, and it's shown with every quirk that asks for the setting.
- A clash is never settled by what was saved last, or by a majority. The setting has no value, on the screen or in the download.
- A clash can't hide behind capitals, `_` or `-`: the book has one spelling for each setting. Any other difference, such as a typo, makes another setting.
- A workaround has at least one setting, and names none twice.

### Values
A *lookalike* is true or false in any capitals, or digits with at most one point and perhaps `+` or `-` in front.
- No newly saved lookalike is downloaded as a string unless it was typed in quotes.
- Two newly saved values are downloaded alike only if they're written alike.

### Retiring
- No supported model is ever attached to a retired workaround.
- So a workaround can be retired only when no supported model needs it. That's decided when the lead presses the button, and counts a model that a colleague attached a moment before.
- So a retired workaround can't be attached to anything until it's brought back.
- Deleting is no way round this. Only a dropped model or a retired quirk can be deleted.
- Deleting a quirk never takes it from a model. It's refused while any model has it, even a dropped one, and the lead is told which do.
- Trying out which models to drop changes nothing.

### Working together
- Nobody's edit silently overwrites someone else's.
- Nobody drops, retires or deletes something that has changed since they saw it.
- Every change to the book is in its history, under the name of whoever made it, and the history is never rewritten.

## Other rules

### Decided by the owner
- Nobody overrules a clash. It ends only when someone changes a workaround, or takes a quirk off the model.
- A model that's supported again brings back its retired workarounds. The lead is shown which, and has to agree.
- People join by invitation.
- Anyone may take a retired quirk off a dropped model. It then doesn't come back with that model.
- A spelling that two quirks share, even if one is retired, is corrected by way of a third name.
- Dots don't mean nesting. So `abr = false` and `abr.maxHeight = 720` don't clash, and the download's names are flat.
- There's no limit on what one person adds.

### The rest
- A new model is supported until a lead drops it.
- A model can't be given another's maker and name, whatever their capitals, their spacing or any invisible characters. Letters of different alphabets that look alike still make different names.
- A quirk's number, such as Q-7, is never given to another quirk.
- Setting names that differ only in capitals, `_` or `-` are the same setting, so the second spelling is refused.
- While a setting is typed twice, or has a value that would be refused, the editor warns of no clash over it, since the workaround can't be saved like that.
- A quirk that's in use and on no model at all has the status "On no model". The overview and the planner list these apart, and leave them out of what's ready and out of "Retire all". A lead can still retire one by itself.
- A retired quirk can't be edited. It keeps its dropped models as a record of what it was for, unless someone takes it off them.
- Deleting a model takes its attachments off, and each of those is in the history.
- A new quirk that hasn't been saved is kept on the device, with its models.
- Values are compared as they're written, apart from spaces at either end. So `30` and `"30"` clash.
- A value is refused if it has a character that can't be seen, such as a zero-width space, or a tab or a no-break space inside it.
- In a downloaded sheet, `true`, `false` and plain numbers have no quotes. A plain number has at most 15 characters, no `+`, digits on both sides of any point, and no zero that adds nothing.
- Any other lookalike is refused at its field. The message offers its plain form, if it has one, and the value in double quotes.
- A lookalike in double quotes is text, and is downloaded without the extra quotes. `""` is empty text. That goes for one that's already saved too. The quotes count toward a value's 200 characters.
- Anything else in one pair of double quotes, with none inside, is refused as needing no quotes. Every other value is text, as typed.
- A value that's already saved and would now be refused is downloaded as text, exactly as typed, and its sheets and its quirk's screen warn of that. Any edit to the quirk has to put it right.
- A lead can load a made-up sample, but only into a book with no models and no quirks.
