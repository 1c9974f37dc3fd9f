# Reviews

The three bugs below have since been fixed, and so have the questions about Ctrl-C after `q` and about
reading a long reason. The other questions still stand.

## 2027-01-09, at 4441243
There are two bugs, both in the text of a merged rule. Neither changes how a sample looks. No valid
sheet gave an unsafe move, merge or sort, a lost declaration or comment, or a panic.

### What was tried
All of it was typed into the built program on a terminal.
- 8,000 generated sheets with odd spacing, comments, stray semicolons and CRLF, each with up to 25
  moves, merges, sorts, section commands and undos. A separate cascade found the same winning values in
  every saved file, in 160 mixes of states, and every comment was still there.
- Sorts by hand, with comments in each position, leading semicolons, CR line ends, overlapping
  properties and names that differ only in case. Merges followed by sorts.
- Saving through a link and a dangling link, over a file that was replaced or deleted meanwhile, over
  the outline, to a folder and to a missing folder. A sheet that's cut short, or read from a pipe.
- Control characters in a sheet, command letters in a section's name, and a screen of 20 by 6.
- Speed. On 2,000 rules and 300 samples, with many ties, no key took over 0.4 s. Sorting and merging
  two rules of 5,000 declarations took 0.6 s. On 20,000 rules, `m` took 14 s.

### Bugs
The outline for both is `body`, with `p.note` and `a` inside it. The keys are `m`, Enter, `s`.

**1. A merge leaves a comment beside the wrong declaration.**

    The sheet                            What's saved
    p {                                  p {
      top: 0;                              top: 0; /* brand color */
      color: red; /* brand color */        left: 0;
      left: 0;                             color: red;
    }                                    }
    p {
      color: red;
    }

The comment should still follow `color: red`. By README.md's rule for sorting, a comment goes with the
declaration that it follows on the same line. The saved sheet now says something false about `top`,
with no warning, and a later `o` carries the comment along with `top`. A comment that a tool acts on,
such as `/* rtl:ignore */`, would apply to the wrong declaration.

A merge of rules with the same declarations does it too. Here as well, it should follow `color: red`:

    p {                                  p, a {
      color: red;                          color: red;
      width: 10em;                         width: 10em; /* brand color */
    }                                    }
    a {
      color: red; /* brand color */
      width: 10em;
    }

**2. A merge keeps an exact repeat if the declaration before it has a comment.**

    p {                                  p {
      top: 0; /* flush */                  top: 0; /* flush */
      color: red;                          color: red;
    }                                      color: red;
    p {                                  }
      color: red;
    }

There should be one `color: red`. NOTES.md says that a merge drops a declaration that's repeated
exactly, and neither copy has a comment of its own.

### For the owner to decide
These are known or look deliberate, but each could hurt a user. Each was tried.
- **Should a move be safe if an invalid value hides its change?** In `p{color:red}`, `p{color:blue}`,
  `p{color:bleu}`, `J` swaps the first two. A browser drops `bleu`, so the text goes from blue to red.
  README.md gives this limit, but the screen gives no warning.
- **Should `x` remove a comment that only looks like a heading?** `/* ==> TODO: check with the client */`
  is shown as a section named `> TODO: check with the client`. `x` deletes it, though `u` brings it back.
- **Should there be a way to read a long reason in full?** At 80 columns, a sample with ten utility
  classes leaves no room for the property or its values, and a long font list hides the new value. `o` on
  `p{font-weight:bold;font:12px serif}` ends at `would change: 12px seri…`. Only a wider window helps.
- **Should unsaved work be recoverable?** Two presses of Ctrl-C lose it, as README.md says.
- **Should saving keep a hard link?** The sheet is replaced by a new file, so its other name keeps the old
  text without a word. Symbolic links and permissions are kept.

## 2027-01-09, a second review, at b486c81
There's one new bug, a small one that needs a sheet with old Mac line ends. It changes no sample. The
code hasn't changed since the review above, so its two bugs and its questions still stand.

### What was tried
This looked where that review didn't. All of it was typed into the built program on a terminal.
- Nine real sheets, saved untouched, sorted twice and merged repeatedly. The untouched saves were the
  same byte for byte, a sort kept every character, and the second sort changed nothing.
- 6,000 generated sheets that mix rules with at-rules, stray `;` and `}`, byte-order marks, form feeds,
  mixed line ends and cut-off endings. Each had 30 commands, among them folding, renaming and the
  dialogs. None gave a panic or a lost comment. Their winning values weren't compared.
- The table of overlapping properties, and the reading of selectors and tokens, were checked by eye.
  Nothing was compared with a real browser.
- Pasting, resizing to 3 by 2, reading a long minified rule, and Ctrl-C while naming or saving.
- `-o` before the files, `-` as a file, the files swapped, no terminal, and a write that fails for size.
- Speed. With 1 MB data URLs, 5,000 samples, samples 30 deep, nested hover menus or lists of 1,000
  selectors, no key took over 1.2 s. In a sheet that holds the same rules twice, `m` took up to 3.5 s on
  4,000 rules and 11 s on 10,000.

### Bugs
The outline is `body`, with `p.note` and `a` inside it.

**1. If a sheet's lines end in CR alone, its blank lines and its comments' lines aren't seen.** Here `\r`
is a CR, which CSS counts as a line break. The keys are `J`, `s`.

    The sheet       /* Header */\r\rp { top: 0 }\r\ra { left: 0 }\r
    What's saved    a { left: 0 }\r\r/* Header */\r\rp { top: 0 }\r

The header isn't listed as an item, and it goes down with `p` without a word. It should be an item of
its own, and stay at the top when `p` moves, as it does with LF or CRLF. NOTES.md and README.md both say
that a blank line sets a comment apart.

In such a sheet, a comment with several lines of words is also taken for a heading, though NOTES.md says
that a heading has one. So `j`, `x`, `s` deletes this comment. With LF, it's a plain comment on `a`.

    The sheet       p { top: 0 }\r\r/* ====\r  Base\r  by Ann\r  ==== */\ra { top: 0 }\r
    What's saved    p { top: 0 }\ra { top: 0 }\r

### For the owner to decide
These are known or look deliberate, but each could hurt a user. Each was tried.
- **Should one Ctrl-C after `q` lose unsaved work?** `o`, `q`, Ctrl-C ends the program without saving,
  though a user may only mean to cancel the question. README.md and NOTES.md warn of a *second* Ctrl-C.
- **Should a file's header stay at the top?** With no blank line after `/* Theme Name: Kettle */`, `]` on
  the first rule takes it to the end of the file. With one, `[` still puts a rule above it. WordPress only
  looks for that header near the start of the sheet.
- **Should an `a` with no `href` be a possible sample?** It's neither `:link` nor `:visited`, and the
  outline can't say so. In `a{color:red}`, `a{color:blue}`, `a:link,a:visited{color:green}`, `J` swaps the
  first two, which would turn such an `a` from blue to red.
- **Should a move warn if it changes a fallback?** `J` swaps `p{color:blue;color:oklch(.5 .1 20)}` with
  `p{color:green;color:oklch(.5 .1 20)}`, so a browser without `oklch` goes from green to blue.
- **Should an old name for a property stop a sort?** `o` refuses `p{grid-gap:1rem;gap:1rem}`, saying
  `row-gap would change: 1rem (by gap) → 1rem (by grid-gap)`, though the two mean the same. It also
  refuses `p{border-top:0;border:0}`.
- **Should an inline source map be a heading?** Its base64 often ends in `==`, as in
  `/*# sourceMappingURL=data:application/json;base64,eyJ2IjozfQ== */`. Then it's shown as a section, and
  `g` puts rules below it. This is a case of the question about `x` above.
- **Should deep samples be readable at 80 columns?** From 17 levels down, the list shows only `…` for each.
