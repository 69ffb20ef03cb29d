# Reviews

## 2027-01-07, at 0d34cb7
I ran the built program on hand-written notes and about 30 kinds of edit, on damaged, linked and replaced decks, on its own output, and on notes of up to 20,000 cards. About 16,000 commands on random markup gave no panic. In 92 random runs of 15 study days, with undos and vacations but no edits, both daily rules held, each undo restored its card alone, and the forecast came true.

### Bugs, worst first
**1. A table's row loses its question if a cell ends in `?` or `.`, and different rows become one card.**
```markdown
| Question | Answer |
|-|-|
| Who signs releases? | {{Ann}} |
| Who approves leave? | {{Bob}} |
| Who orders laptops? | {{Ann}} |
```
- Right: three cards, each showing its question, as "Who signs? {{Ann}}" does outside a table (NOTES.md, Reading notes).
- Seen: two cards and no warning. Both read "Under: Answer" and `| [...] |`, so neither can be answered. The laptops are never asked.
- With just the first two rows, both studied, swap Ann and Bob. Both cards should restart (rule 4), but both keep their schedules.
- `| redis | Caches sessions. | {{Ann}} |` also asks `| [...] |`. Outside a table, `- Who signs releases? → {{Ann}}` asks `→ [...]`, and merges with any such item that has the same answer.

**2. Reordering a table's columns loses its cards' histories.** Study all four cards here. Then exchange the last two columns, headers and all, so that no fact changes.
```markdown
| Service | Owner | Backup |
|-|-|-|
| web | {{Ann}} | {{Bob}} |
| mail | {{Cy}} | {{Dee}} |
```
- Right: all four keep their histories and schedules (rule 3). Each has the same answer, in the same row, under the same header. NOTES.md restarts "blanks that trade places in a sentence", but here no answer has changed.
- Seen: "4 added, 4 gone", and all four are new.

**3. A blank is asked with the next question, if that starts in lower case or with a digit.**
```markdown
who signs releases? {{Ann}}
who approves leave? {{Bob}}
```
- Right: "who signs releases? [...]" and "who approves leave? [...]", since a blank joins the question before it (NOTES.md, Reading notes).
- Seen: `[...] who approves leave? Bob`, with the answer Ann, and `Ann who approves leave? [...]`. "who signs releases?" is in no card, and there's no warning.
- It's the same with each blank on a line of its own, and in capitalized notes whose next question starts with "kubectl" or "2FA".

**4. An undone card isn't asked again once an unasked item has been moved into its list.**
```markdown
# Build
- {{Compile}}
- Then {{sign}} it

# Ship
- {{Upload}}
```
In `review`, grade Compile 3 and Upload 1. Move "- Then {{sign}} it" to below "- {{Upload}}". Run `undo`, and then `review`.
- Right: Upload is asked again, as the ticket says. NOTES.md only excepts a card that's joined to another that was asked today, and "sign" never was.
- Seen: `Took back "again" for card 3.`, and then "Nothing to ask today.", with `--all` too.

**5. Braces in a fenced block become a card, if the block holds indented backticks.**
`````markdown
```python
def f():
    """Use:
    ```
    render('{{name}}')
    ```
    """
```
`````
- Right: no card. README.md says that braces in a fenced block aren't blanks, and in Markdown, backticks that are indented four columns past the fence don't close it.
- Seen: a card that asks `render('[...]')`, and no warning.

### For the owner to decide
README.md or NOTES.md allows each of these. I saw them all, and each could hurt a user.
- **A reversed or unrelated fact inherits a schedule,** so it may not be asked for a long time. That happened from "Deploys are allowed on {{Friday}}" to "not allowed", and from "The dishwasher is emptied on {{Friday}}" to "Salaries arrive every {{Friday}}" under another heading of that file. With no message at all, it happened from "- {{Yes}}" under "Is staging safe to wipe?" to the same under "Is the VPN required?", and when two ports were swapped as their headings were renamed.
- **Some changes of meaning don't restart a card:** reordering "1. {{Tag}}" and "2. {{Push}}", or "{{build}}, {{test}}, {{ship}}", or indenting a key in a YAML answer.
- **Some harmless edits lose a schedule:** "Retries: {{3}}" to "Attempts: {{3}}", renumbering "Week 1" and "Week 2", and rewording a note while a backup copy of it is in the folder.
- **Notes with a heading for each question and a lone blank below** meet two limits all the time. Cut one section and add an unrelated one in the same edit, and the cut card restarts as the new question, so it's new when it's pasted back. And five such questions whose answer is {{Yes}} count as one sentence, so just one is asked a day.
- **A word list of lone items gives one card a day,** reviews included. By the forecast, the last of 50 words is first asked after 257 days.
- **An answer is cut short with no warning** at a step's second paragraph, or at its code after an empty line. The later steps are dropped too.
- **`undo` can take back a good grade.** Grade one card 3 and the next 1, mend a typo in the second one's answer, and `undo` takes back the first card's grade. It prints only that grade and an id, and there's no redo.
- **One sentence's blanks share a day** if it's on two short lines with no stop, or has "Bldg. North" or "Yahoo! News" in it.

## 2027-01-07, at 77143b7
The code is the same as in the review above, so its findings stand and aren't repeated. On the built program I tried about 30 more layouts of notes, 45 more edits, odd options, file names and time zones, and large or odd text files of up to 10 MB. In 600 random runs that mixed single edits with sessions, `--all`, undos and vacations, both daily rules held, and no history was lost or inherited. Killing 150 sessions lost no confirmed answer, and a save that failed left the deck whole.

### Bugs, worst first
**1. Two blanks that trade places in a sentence keep their schedules, if anything else in it changes.** Study both cards of the first line, and then replace it with the second.
```markdown
The owner is {{Ann}} and the backup is {{Bob}}.
The owner is now {{Bob}} and the backup is {{Ann}}.
```
- Right: both start again, as they do without "now". Both answers have changed (rule 4), and README.md says that swapped answers restart "even if you reword them too".
- Seen: "2 reworded". The card for the backup, now Ann, isn't due for six weeks.
- It's the same if the other change is a year, or just a full stop at the end.

**2. A label directly below a list is missed, so the next list is asked under the wrong one.**
```markdown
Safe to wipe:
- The {{staging}} database.
Never wipe:
- The {{billing}} database.
```
- Right: billing is under "Never wipe:". NOTES.md says that anything that isn't indented under an item ends the list, and README.md that a card is shown with the sentence that leads up to its list. Markdown would take that line for the wrapped end of the item, but plain notes are often written so, and this item has ended.
- Seen: "Under: Safe to wipe:", "The [...] database.", "Answer: billing", and no warning. "Never wipe:" is in no card.
- With questions for labels and lone items below, `- {{Ann}}` is asked as `[...] Who approves leave?`, which is the next item's question.

**3. Text after an answer's fenced block is shown as part of its last command.**
````markdown
Q: How do I clean up?
A: Run
```
rm -rf build
```
src is left alone.
````
- Right: the command stays on a line of its own, as it's written.
- Seen: the answer is `Run`, and then `rm -rf build src is left alone.`

**4. A card whose file can't be read loses its history to a copy.** Study "Owner: {{Ann}}" under "# Web" in a.md. Add a line with a Latin-1 `é` to a.md, and run `list`. Write "Owner: {{Ann}}" under "# DNS" in b.md, and run `list`. Then mend a.md.
- Right: Web keeps its history, and DNS is new. "A file that can't be read doesn't count as deleted" (NOTES.md, Following edits).
- Seen: "1 back again" while a.md is still skipped. In the end DNS, which was never asked, is due in six weeks, and Web is new.

**5. A blank with nested braces is cut short.** `It grows as {{e^{x^{2}} + 1}}.`
- Right: the answer is `e^{x^{2}} + 1`, or there's a warning. `{{map[string]struct{}}}` is read whole.
- Seen: it asks `It grows as [...] + 1}}.`, with the answer `e^{x^{2` and no warning. `{{ {"a": {"b": 1}} }}` gets the answer `{"a": {"b": 1`.

**6. An answer's nested list is shown flat.**
```markdown
Q: Who may deploy where?
A:
- Ann
  - staging
- Bob
  - production
```
- Right: the inner items are indented, since the answer depends on it.
- Seen: four items at one level.

**7. A line that ends in a colon joins the separate facts above it into one sentence.**
```text
web: {{80}}
db: {{5432}}
mail: {{25}}
Staging:
web: {{8080}}
```
- Right: four separate cards, as there are without that colon. Short lines with no stop after them are separate facts, and NOTES.md doesn't count a colon as a stop.
- Seen: `web: [...] db: 5432 mail: 25 Staging:`. Each of the three shows the others' answers, and just one is asked a day. By bug 1, swapping two of the ports as a line is added then restarts neither.

### For the owner to decide
README.md or NOTES.md allows each of these, or doesn't rule it out. I saw them all, and each could hurt a user.
- **A file's name isn't context.** With "Owner: {{Ann}}" in web.md and "Owner: {{Bob}}" in db.md, under the same headings or none, swapping the owners restarts neither and prints nothing. Changing just web's to Bob merges it into db's card, so it's never asked.
- **An answer that moves to another fact can take its schedule along.** In a table of owners and backups, Cy went from mail's row to web's as the other three names changed, and wasn't restarted. Nor was Bob when he went from Backup to Owner as the row's date changed, or `- {{curl}}` when it went from "Allowed:" to "Banned:".
- **Some cards have no question, and there's no warning.** "How long is the timeout? {{Thirty}} seconds" asks `[...] seconds`. Under a heading, a question, an empty line and a lone blank ask just `[...]`. Each item of a task list, `- [ ] {{Tag}}`, asks `[ ] [...]`. Two tables with the same rows and headers, led by "Production:" and "Staging:", give cards that read the same.
- **Some questions get no card.** `**Q:**` and `## Q:` are passed over silently. A question, an empty line, a fenced block and then `A:` get the warning that there's no answer. If two answers each open a fence on their `A:` line, the first silently swallows the second, and every blank between them.
- **An unrelated list can restart a card.** If an answer is `A:`, an empty line and numbered steps, bullets that are added below it, after another empty line, become part of that answer.
- **The file's name can give the answer away,** since `review` shows "postgres.md:1" above "Our database is [...]."
