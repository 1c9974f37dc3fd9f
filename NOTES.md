# Notes

## Open questions
- **What if a browser rejects a value?** The spec doesn't say how much the program should know about
  values. It takes each one as valid, so a misspelled `color: bleu` counts as a winner, and can hide
  a tie between the two rules beneath it. Swapping those is called safe, though a browser shows the
  change. The alternative is to refuse every such swap, even where the winner is valid.
- **Do old browsers count?** Two rules that tie and end with the same value can swap, even if their
  fallbacks differ, as `color: red; color: oklch(…)` and `color: blue; color: oklch(…)` do. A browser
  that needs the fallback shows the change. The alternative is to compare fallbacks too.
- **Should `html` and `body` be assumed?** They aren't. If the outline leaves them out, `body .a` matches
  nothing and moves freely. The screen says so when that rule is selected, but not when another passes it.
- **May an unsafe move be forced?** The spec only says what's called safe. The program refuses the
  rest, even one that only turns `#fff` into `white`.

## Rules that must always hold
1. No move or merge changes a winning value on any of my sample elements.
2. The more specific selector wins, and the later rule settles a tie.
3. A rule that the program can't understand is saved word for word, and nothing moves past it.
4. A rule can go as far as I'm shown, and the element that's named really would change beyond that.
5. Tidying loses none of my declarations or comments.
6. The saved file is the sheet on my screen, and never replaces other work without asking me.

## Other rules that a user would notice
- Values are compared as they're written, so `#fff` and `white` count as different. Only the four sides
  of `margin`, `padding`, `inset` and `border-width`, `-style` and `-color` are taken apart, and only
  if they're plain values with spaces between them. So `0-15px` and `0 calc(1em)` stay whole.
- A rule isn't understood if any part of it isn't, such as a vendor's value or a missing semicolon.
- A rule that isn't understood can't be moved, and neither can a section that holds one.
- If the sheet has such a rule, each sample's list of winning values warns that it may override them.
- A comment moves with the rule just below it or on its line. One that a blank line sets apart is an
  item of its own. A comment with `==` before or after one line of words is a heading.
- A moved item keeps the space before it. A line break or a blank line is added where a comment would
  otherwise be read back as belonging to something else.
- `g` puts a rule at the end of the section, or as near to it as is safe.
- A section can't go above the rules that come before the first heading.
- Sections with the same name fold together. Folds aren't saved.
- No heading can be put above a leading `@charset`, or removed if that would make one come first.
- A rule is offered for merging with the nearest like it. The merged rule takes the first one's place
  if it can, or else the second's, or else a place between them.
- A merge drops a declaration that's repeated exactly, and keeps one that's overridden, as a fallback.
  Two rules don't have the same declarations if their fallbacks are in a different order.
- `q` and Ctrl-C ask about unsaved work. A second Ctrl-C or a signal ends the program without saving.
- Both files have to be UTF-8. A sheet with no rules, or an outline with no elements, is refused.
- A sample's tag starts with a letter from a to z, as in HTML. An outline is refused if a sample's line
  has a no-break space or an invisible character.
