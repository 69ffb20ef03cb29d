# Reviews

## 2027-01-07, at 0d34cb7
I ran the built program on hand-written notes and about 30 kinds of edit, on damaged, linked and replaced decks, on its own output, and on notes of up to 20,000 cards. About 16,000 commands on random markup gave no panic. In 92 random runs of 15 study days, with undos and vacations but no edits, both daily rules held, each undo restored its card alone, and the forecast came true.

### Bugs, worst first
**1. A table's row loses its question if a cell ends in `?` or `.`, and different rows become one card.**
```markdown
| Question | Answer |
|-|-|
| Who signs releases? | {{Ann}} |
| Who approves leave? | {{Bob}} |
| Who orders laptops? | {{Ann}} |
```
- Right: three cards, each showing its question, as "Who signs? {{Ann}}" does outside a table (NOTES.md, Reading notes).
- Seen: two cards and no warning. Both read "Under: Answer" and `| [...] |`, so neither can be answered. The laptops are never asked.
- With just the first two rows, both studied, swap Ann and Bob. Both cards should restart (rule 4), but both keep their schedules.
- `| redis | Caches sessions. | {{Ann}} |` also asks `| [...] |`. Outside a table, `- Who signs releases? → {{Ann}}` asks `→ [...]`, and merges with any such item that has the same answer.

**2. Reordering a table's columns loses its cards' histories.** Study all four cards here. Then exchange the last two columns, headers and all, so that no fact changes.
```markdown
| Service | Owner | Backup |
|-|-|-|
| web | {{Ann}} | {{Bob}} |
| mail | {{Cy}} | {{Dee}} |
```
- Right: all four keep their histories and schedules (rule 3). Each has the same answer, in the same row, under the same header. NOTES.md restarts "blanks that trade places in a sentence", but here no answer has changed.
- Seen: "4 added, 4 gone", and all four are new.

**3. A blank is asked with the next question, if that starts in lower case or with a digit.**
```markdown
who signs releases? {{Ann}}
who approves leave? {{Bob}}
```
- Right: "who signs releases? [...]" and "who approves leave? [...]", since a blank joins the question before it (NOTES.md, Reading notes).
- Seen: `[...] who approves leave? Bob`, with the answer Ann, and `Ann who approves leave? [...]`. "who signs releases?" is in no card, and there's no warning.
- It's the same with each blank on a line of its own, and in capitalized notes whose next question starts with "kubectl" or "2FA".

**4. An undone card isn't asked again once an unasked item has been moved into its list.**
```markdown
# Build
- {{Compile}}
- Then {{sign}} it

# Ship
- {{Upload}}
```
In `review`, grade Compile 3 and Upload 1. Move "- Then {{sign}} it" to below "- {{Upload}}". Run `undo`, and then `review`.
- Right: Upload is asked again, as the ticket says. NOTES.md only excepts a card that's joined to another that was asked today, and "sign" never was.
- Seen: `Took back "again" for card 3.`, and then "Nothing to ask today.", with `--all` too.

**5. Braces in a fenced block become a card, if the block holds indented backticks.**
`````markdown
```python
def f():
    """Use:
    ```
    render('{{name}}')
    ```
    """
```
`````
- Right: no card. README.md says that braces in a fenced block aren't blanks, and in Markdown, backticks that are indented four columns past the fence don't close it.
- Seen: a card that asks `render('[...]')`, and no warning.

### For the owner to decide
README.md or NOTES.md allows each of these. I saw them all, and each could hurt a user.
- **A reversed or unrelated fact inherits a schedule,** so it may not be asked for a long time. That happened from "Deploys are allowed on {{Friday}}" to "not allowed", and from "The dishwasher is emptied on {{Friday}}" to "Salaries arrive every {{Friday}}" under another heading of that file. With no message at all, it happened from "- {{Yes}}" under "Is staging safe to wipe?" to the same under "Is the VPN required?", and when two ports were swapped as their headings were renamed.
- **Some changes of meaning don't restart a card:** reordering "1. {{Tag}}" and "2. {{Push}}", or "{{build}}, {{test}}, {{ship}}", or indenting a key in a YAML answer.
- **Some harmless edits lose a schedule:** "Retries: {{3}}" to "Attempts: {{3}}", renumbering "Week 1" and "Week 2", and rewording a note while a backup copy of it is in the folder.
- **Notes with a heading for each question and a lone blank below** meet two limits all the time. Cut one section and add an unrelated one in the same edit, and the cut card restarts as the new question, so it's new when it's pasted back. And five such questions whose answer is {{Yes}} count as one sentence, so just one is asked a day.
- **A word list of lone items gives one card a day,** reviews included. By the forecast, the last of 50 words is first asked after 257 days.
- **An answer is cut short with no warning** at a step's second paragraph, or at its code after an empty line. The later steps are dropped too.
- **`undo` can take back a good grade.** Grade one card 3 and the next 1, mend a typo in the second one's answer, and `undo` takes back the first card's grade. It prints only that grade and an id, and there's no redo.
- **One sentence's blanks share a day** if it's on two short lines with no stop, or has "Bldg. North" or "Yahoo! News" in it.
