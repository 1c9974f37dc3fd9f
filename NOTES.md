# Notes

## Open questions
- **What if a browser rejects a value?** The spec doesn't say how much the program should know about
  values. It takes each one as valid, so a misspelled `color: bleu` counts as a winner, and can hide
  a tie between the two rules beneath it.
- **May an unsafe move be forced?** The spec only says what's called safe. The program refuses the
  rest, so the saved sheet always looks like the loaded one.

## Rules that must always hold
1. No move or merge changes a winning value on any of my sample elements.
2. The more specific selector wins, and the later rule settles a tie.
3. A rule that the program can't understand is saved word for word, and nothing moves past it.
4. A rule can go as far as I'm shown, and the element that's named really would change beyond that.
5. Tidying loses none of my declarations or comments.
6. The saved file is the sheet on my screen, and never replaces other work without asking me.
