# Reviews

## 2027-01-09, at 4441243
There are two bugs, both in the text of a merged rule. Neither changes how a sample looks. No valid
sheet gave an unsafe move, merge or sort, a lost declaration or comment, or a panic.

### What was tried
All of it was typed into the built program on a terminal.
- 8,000 generated sheets with odd spacing, comments, stray semicolons and CRLF, each with up to 25
  moves, merges, sorts, section commands and undos. A separate cascade found the same winning values in
  every saved file, in 160 mixes of states, and every comment was still there.
- Sorts by hand, with comments in each position, leading semicolons, CR line ends, overlapping
  properties and names that differ only in case. Merges followed by sorts.
- Saving through a link and a dangling link, over a file that was replaced or deleted meanwhile, over
  the outline, to a folder and to a missing folder. A sheet that's cut short, or read from a pipe.
- Control characters in a sheet, command letters in a section's name, and a screen of 20 by 6.
- Speed. On 2,000 rules and 300 samples, with many ties, no key took over 0.4 s. Sorting and merging
  two rules of 5,000 declarations took 0.6 s. On 20,000 rules, `m` took 14 s.

### Bugs
The outline for both is `body`, with `p.note` and `a` inside it. The keys are `m`, Enter, `s`.

**1. A merge leaves a comment beside the wrong declaration.**

    The sheet                            What's saved
    p {                                  p {
      top: 0;                              top: 0; /* brand color */
      color: red; /* brand color */        left: 0;
      left: 0;                             color: red;
    }                                    }
    p {
      color: red;
    }

The comment should still follow `color: red`. By README.md's rule for sorting, a comment goes with the
declaration that it follows on the same line. The saved sheet now says something false about `top`,
with no warning, and a later `o` carries the comment along with `top`. A comment that a tool acts on,
such as `/* rtl:ignore */`, would apply to the wrong declaration.

A merge of rules with the same declarations does it too. Here as well, it should follow `color: red`:

    p {                                  p, a {
      color: red;                          color: red;
      width: 10em;                         width: 10em; /* brand color */
    }                                    }
    a {
      color: red; /* brand color */
      width: 10em;
    }

**2. A merge keeps an exact repeat if the declaration before it has a comment.**

    p {                                  p {
      top: 0; /* flush */                  top: 0; /* flush */
      color: red;                          color: red;
    }                                      color: red;
    p {                                  }
      color: red;
    }

There should be one `color: red`. NOTES.md says that a merge drops a declaration that's repeated
exactly, and neither copy has a comment of its own.

### For the owner to decide
These are known or look deliberate, but each could hurt a user. Each was tried.
- **Should a move be safe if an invalid value hides its change?** In `p{color:red}`, `p{color:blue}`,
  `p{color:bleu}`, `J` swaps the first two. A browser drops `bleu`, so the text goes from blue to red.
  README.md gives this limit, but the screen gives no warning.
- **Should `x` remove a comment that only looks like a heading?** `/* ==> TODO: check with the client */`
  is shown as a section named `> TODO: check with the client`. `x` deletes it, though `u` brings it back.
- **Should there be a way to read a long reason in full?** At 80 columns, a sample with ten utility
  classes leaves no room for the property or its values, and a long font list hides the new value. `o` on
  `p{font-weight:bold;font:12px serif}` ends at `would change: 12px seri…`. Only a wider window helps.
- **Should unsaved work be recoverable?** Two presses of Ctrl-C lose it, as README.md says.
- **Should saving keep a hard link?** The sheet is replaced by a new file, so its other name keeps the old
  text without a word. Symbolic links and permissions are kept.
