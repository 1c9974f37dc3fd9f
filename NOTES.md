# Notes

## Rules that must always hold
1. No move, merge or sort changes a winning value of any sample, or of its `::before` or `::after`, in
   any situation. A situation that can't occur blocks nothing.
2. The more specific selector wins, and the later rule settles a tie. An id beats any number of
   classes, a state counts as a class, and `*` as nothing.
3. A rule that the program can't understand is saved word for word, and nothing moves past it.
4. A rule can go as far as I'm shown, and the change that's named really happens beyond that, in the
   situation that's named.
5. Tidying loses none of my declarations or comments, and adds none. A comment that belongs to a
   declaration still belongs to it after a merge or a sort.
6. The saved file is the sheet on my screen, and never replaces other work without asking me.
7. Sorting again straight away changes nothing.
8. No single press of Ctrl-C loses unsaved work.

## Other rules that a user would notice
### Reading
- A sheet with no rules, or an outline with no elements, is refused. So is an outline if a sample's tag
  doesn't start with a letter from a to z, or its line has a no-break space or an invisible character.
- A sheet's lines can end in LF, CRLF or CR, and a line break that's added is of its own kind. If it has
  several, that's CRLF if there's one, or else LF. An outline's lines can end in CR only if they all do.
  A form feed ends a line between a rule's braces, but not between items.
- A rule isn't understood if any part of it isn't, such as a vendor's value or a missing semicolon. A
  selector that can never match, such as `#a#b` or `a:link:visited`, is understood and marked `?`.
- Only the four sides of `margin`, `padding`, `inset` and `border-width`, `-style` and `-color` are taken
  apart, and only if they're plain values with spaces between them. So `0-15px` and `0 calc(1em)` stay whole.

### Moves and sections
- A comment moves with the rule just below it or on its line, even after the closing brace. One that a
  blank line sets apart is an item of its own.
- A moved item keeps the space before it. A line break or a blank line is added where a comment would
  otherwise be read back as belonging to something else.
- A rule that isn't understood can't be moved, and neither can a section that holds one.
- `g` puts a rule at the end of the section, or as near to it as is safe.
- A section can't go above the rules that come before the first heading. It says so if there's no other
  rule that it could pass.
- Sections with the same name fold together. Folds aren't saved.
- No heading can be put above a leading `@charset`, or removed if that would make one come first.

### Merges and sorts
- Selectors are the same whatever their spacing, the case of their tags and states, or the colons of
  `::before`. But `a:hover:focus` isn't the same as `a:focus:hover`, nor `*.note` as `.note`. Two rules
  don't have the same declarations if their fallbacks are in a different order.
- A rule is offered for merging with the nearest like it. The merged rule takes the first one's place
  if it can, or else the second's, or else a place between them.
- A merge drops one rule's exact repeat of the other's declaration, whatever comments are near it. It
  keeps a repeat within one rule, and a declaration that's overridden, as a fallback.
- Declarations that overlap are sorted if the same values still win, as in `margin-top: 0; margin: 0`,
  even if a fallback changes its place. Blank lines stay where they are. `o` on a comment is refused.
- In a merge or a sort, a declaration's comment keeps its position. One on a line of its own still has
  one, even if a line break has to be added. One that follows keeps its side of the semicolon, or goes
  after it if there was none. But if the earlier copy of a repeat has a comment inside or after it, the
  later copy's comments all follow on that line, so that they come second.
- In a merge, a comment that belongs to no declaration still doesn't. If its place is gone, it goes
  after the opening brace or on a line of its own at the end. One that starts the second rule's first
  declaration keeps its place, so the merged rule takes several lines.

### The screen
- A reason names the outermost sample that has to be hovered or active. A link that it doesn't call
  visited isn't. Leave out any state that it names, and that change no longer happens.
- A tab or a line break inside a value is shown as a space in a reason.
- While a box is open, a notice keeps to the last row. The list of merges gives the whole reason itself.
- The title only counts the rules that match no sample if there are any.
- In a sample's list of winning values, `h` and `a` reach its ancestors too, and `f` and `v` don't. If the
  sheet has a rule that isn't understood, the list warns that it may override them.
- `q` and Ctrl-C ask about unsaved work. Ctrl-C does so in any box, even at that question.
