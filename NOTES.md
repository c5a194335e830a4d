# Notes

## Rules that must always hold
1. Every host is in exactly one group. Hosts that said different things are never in the same one,
   even after they rejoin the transcript, unless a mask covers the difference or a rule ignores it.
2. A host that's merely behind is never shown as different, even in the middle of a line, and however
   long it stays silent.
3. I can get any host's output back from the merged view, byte for byte, with all that was ignored,
   taken back or erased.
4. No line vanishes. Each whole line of each host is counted either in the transcript or in I's list,
   never both, and an unfinished line is never ignored.
5. The number beside a line is the number of hosts that said it there.
6. What I see depends on what the files hold now, and not on the order in which it arrived. The
   groups, head counts and forks are just those that I'd get with no done rules, and if the ignored
   lines had never been written.
7. While host names are masked, every watched host's name is masked in every host's output, unless
   it's made of digits alone.
8. While colors are masked, the codes that show nothing, which README.md lists, never set hosts apart
   or keep one from being done.
9. Where a host branches off or skips ahead, the nearest line above, in the lane that it leaves, is
   the one that it had just said. A branch that all its hosts enter from one line has its own lines
   there too, above the next line in that lane. That goes for a branch of a branch as well.
10. While a lane is free, no host is drawn through a dead end that it didn't enter, and nothing leads
    on down from a ■.
11. A saved list has just the hosts that I marked or chose, each once. Unless I'm following the end
    with neither a group nor the rest chosen, a host is chosen only if it was in the choice when I
    made it.
12. While the rest are chosen, each host that isn't done is in the saved list, or is counted in its
    message as left out. If nothing is marked and no file changes, r and then s save just those hosts.
13. Saving never overwrites a file, and only its owner can ever read or write an exact copy, whatever
    the log's mode.

## Other rules
### Files
- A host's name is its file's, without a final .log, .out or .txt.
- Hidden files and subfolders are passed over. A second file for one host, a pipe or a device, and a
  name with a control character are left out with a warning.
- A file that can't be read is a host that says nothing new, with a warning. A host whose file is
  removed leaves the view.
- A file that no longer begins with what was read is a new attempt, and is read again from its start.
- The folder is looked at four times a second, or less often if a look is slow. A file is only looked
  into when its size, its time or its inode has changed.
- The folder to save in can't be the watched one, but may be inside it.

### Masks
- The part of a name before its first dot is masked too, if it starts with a letter.
- A name's user is all that's before its last @, as for ssh. The rules for names apply both to the
  whole name and to what's left without its user and its port.
- A name is masked only as a whole word, so web1 isn't masked in web12, web1.5 or éweb1. Quotes,
  arrows and other signs end a word, whether or not they're ASCII. A masked color doesn't, and nor
  does a masked code that shows nothing.
- Spaces at the end of a line are always masked, so the rule `W: *` doesn't match "W: ".
- A backspace takes back one code point, however wide, or one byte that isn't UTF-8. It passes over
  colors and other codes.
- Spaces count as drawn, so `\e[K` after a return and spaces wipes nothing. What a backspace took
  back doesn't count.
- A line that's erased and then ended is a blank line.
- A host is in the middle of a line only if the masks leave something to see after its last break. So
  one that has only reset its color after a good last line is done.

### Rules
- Spaces and tabs at the end of a rule are dropped, even after a backslash. A backslash that ends a
  rule stands for itself. A rule with a line break is refused, since it couldn't be saved.
- A byte that isn't UTF-8 is one character to a rule.
- A host with no whole line isn't done, even by the empty rule.
- Masks and rules that are changed on the screen last until the program ends, unless w saves them.
- In a rules file, a later `mask` or `unmask` overrides an earlier one. w writes a line for every
  kind of mask, and writes a line break in a pattern as a space.

### The transcript
- Of the branches from one line, those that haven't rejoined are drawn first.
- A blank line rejoins a branch only if the line after it agrees too.
- A branch is one lane to the right of the one that it leaves, or else in the nearest free lane, on
  the right if there is one. If none is free, it shares the one that will be free first.
- A host that gets out of a dead end and rejoins is shown skipping ahead, around the rest of it.
- Hosts that enter one dead end at different lines share its lane, so one that enters lower down may
  be drawn through its earlier lines.
- The transcript ends with the main lane's last line.

### The cursor and the choice
- As output arrives, the cursor stays with the first of the hosts that it chose. If that host's
  branch, skip or rejoin goes, the cursor moves to the host's line there, and if its unfinished line
  is finished, to that line. While its line is ignored, it's on the host's last line before that one.
- In I, texts with equally many hosts are in the order of their bytes. If the cursor's text goes, the
  cursor moves to its rule, and if that goes, to the next rule, or else the last.
- A host is out of the choice while it isn't in the chosen line, fork or group, or after r, while
  it's done. It's chosen again if it returns there, as when a mask is changed and changed back. One
  that starts a new attempt, or whose file is removed, is out for good, and the choice stays with the
  others. Once they're all out for good, nobody is chosen until the next choice is made. That also
  ends a choice of the rest, so s then counts none as left out.
- A b or an f that finds nothing makes no new choice, and nor does an Esc that closes a host's
  original lines, the masks, i's box or I's list.
- A marked host stays marked, and is saved, even if its file is removed or the masks or rules change.
- If there's nobody to save, s says only that no host is chosen, even after r.
- r leaves the cursor where it is. If every host is done, a move still chooses nobody until Esc.
- After r, a host's last line in the panel is the one that it's in the middle of, or else its last
  that isn't ignored, as it wrote it.
- After r, the title "2 of 3, 1 finished" counts the hosts that r chose. If a host that isn't done is
  left out of the choice, it's "2 of 3 not done" instead, and counts all those that aren't done.
