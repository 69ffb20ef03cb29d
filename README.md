# cards

Turns marked phrases in your study notes into review cards. SPEC.md has the brief.
