# Notes

## Open questions
SPEC.md is a short brief. These are the readings that were chosen, for the owner to confirm.
- **What is a changed answer?** Any change but spacing and line wrapping, since `-r` and `-R` are different answers. So mending a typo restarts a card, and so does changing the answer back.
- **When has a card been asked?** As soon as its question is shown, even if the session ends there. The question gives away the sentence's other blanks.
- **What is a day?** A calendar date in the machine's time zone.
- **Where does a sentence end?** In doubt it goes on, since that only keeps more blanks apart.

## Rules that always hold
1. I'm never asked two blanks from one sentence on the same day, even if I edit it between sessions.
2. I never get more new cards in a day than my limit, however many sessions I run, even at once.
3. Moving or rewording a card keeps its history and its schedule.
4. Changing a card's answer restarts it.
5. An answer that I gave is never lost, and my notes are never written to.
6. Remembering a card never shortens its gap, and forgetting it brings it back tomorrow, unless it keeps failing and is suspended.
7. After a vacation, my backlog is spread over several days, and none of it is dropped.
