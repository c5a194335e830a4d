# Notes

## Open questions
None.

## Rules that must always hold
1. Every host is in exactly one group.
2. A host that's merely behind, even in the middle of a line, is never shown as different.
3. Hosts that said different things are never in one group, unless a mask covers the difference or
   a rule ignores it.
4. I can get any host's output back from the merged view, byte for byte, with all that was taken
   back or erased.
5. The number beside a line is the number of hosts that said it there.
6. A saved list has just the hosts that I chose, and saving never overwrites a file.
7. What I see depends on what the files hold now, and not on the order in which it arrived.
8. A host that rejoins the transcript keeps its own group, so I can still find it.
9. Silence alone only makes a host behind, however long it lasts.
10. While host names are masked, every watched host's name is masked in every host's output, unless
    it's made of digits alone.
11. A branch that all its hosts enter from one line has its own lines below that line, and above
    the next line in that line's lane. That goes for a branch of a branch too.
12. Where a host branches off or skips ahead, the nearest line above, in the lane that it leaves, is
    the one that it had just said.
13. Unless I'm following the end with neither a group nor the rest chosen, s saves only hosts that I
    marked, or that were in the choice when I made it.
14. While a lane is free, no host is drawn through a dead end that it didn't enter, and nothing leads
    on down from a ■.
15. No line vanishes. Each whole line of each host is counted either in the transcript or in I's
    list, never both, and its exact copy has them all.
16. The groups, head counts and forks are just those that I'd get if the ignored lines had never
    been written.
17. An unfinished line is never ignored.
18. If nothing is marked and no file changes, r and then s save just the hosts that aren't done, each
    once.
19. `--done` changes no group, head count or fork.
20. While colors are masked, the codes that show nothing, which README.md lists, never set hosts
    apart or keep one from being done.
21. While the rest are chosen, each host that isn't done is in the saved list, or is counted in its
    message as left out.
22. Only its owner can ever read or write an exact copy, whatever the log's mode.

## Other rules
- A host's name is its file's, without a final .log, .out or .txt. The part before its first dot is
  masked too, if it starts with a letter.
- A name's user is all that's before its last @, as for ssh. The rules for names apply both to the
  whole name and to what's left without its user and its port.
- A name is masked only as a whole word, so web1 isn't masked in web12, web1.5 or éweb1. Quotes,
  arrows and other signs end a word, whether or not they're ASCII. A masked color doesn't, and nor
  does a masked code that shows nothing.
- Hidden files and subfolders are ignored. A second file for one host, a pipe or a device, and a name
  with a control character are left out with a warning.
- A file that can't be read, such as a link out of the folder, is a host that says nothing new, with
  a warning. A host whose file is removed leaves the view.
- A file that no longer begins with what was read is a new attempt, and is read again from its start.
  A file is only looked into when its size, its time or its inode has changed.
- The folder is looked at four times a second, or less often if a look is slow.
- A line is compared only once its line break has arrived. Until then it's shown as unfinished.
- Spaces at the end of a line are always masked.
- A backspace takes back one code point, however wide, or one byte that isn't UTF-8. It passes over
  colors and other codes.
- Spaces count as drawn, so `\e[K` after a return and spaces wipes nothing. What a backspace took
  back doesn't count.
- A line that's erased and then ended is a blank line.
- The main group is the one that most hosts agree with. A host that's behind goes in the group that
  most hosts agree with, among those that it could still belong to, and is saved with that group.
- Of the branches from one line, those that haven't rejoined are drawn first.
- A branch that hosts enter from several lines is drawn once, below the last of those lines.
- The transcript ends with the main lane's last line, so that's where following rests.
- A blank line rejoins a branch only if the line after it agrees too.
- A branch is one lane to the right of the one that it leaves, or else in the nearest free lane, on
  the right if there is one. If none is free, it shares the one that will be free first.
- A host that gets out of a dead end and rejoins is shown skipping ahead, around the rest of it.
- Hosts that enter one dead end at different lines share its lane, so one that enters lower down may
  be drawn through its earlier lines.
- As output arrives, the cursor stays with the first of the hosts that it chose. If that host's
  branch, skip or rejoin goes, the cursor moves to the host's line there, and if its unfinished line
  is finished, to that line.
- A host leaves the choice while it isn't in the chosen line, fork or group, or after r, while it's
  done. It's chosen again if it returns there, as when a mask is changed and changed back.
- A chosen host that starts a new attempt, or whose file is removed, is out of the choice for good.
  That stays with the others. When none is left, nobody is chosen until the next choice is made.
- A b or an f that finds nothing makes no new choice, and nor does an Esc that closes a host's
  original lines, the masks, i's box or I's list.
- A marked host stays marked, and is saved, even if its file is removed.
- A host is in the middle of a line only if the masks leave something to see after its last break.
- Saved lists and rules get the mode that the umask gives.
- Saving unmarks every host. The folder to save in can't be the watched one, but may be inside it.
- Masks and rules that are changed on the screen last until the program ends, unless w saves them.
- Adding or removing a rule is like changing a mask: marks stay, and the choice gains nobody, unless
  I'm following the end with neither a group nor the rest chosen.
- While the cursor's line is ignored, the cursor is on its host's last line before that one.
- A line has no spaces at its end for a rule to match, so `W: *` doesn't match "W: ".
- Spaces and tabs at the end of a rule are dropped, even after a backslash. A backslash that ends a
  rule stands for itself. A rule with a line break is refused, since it couldn't be saved.
- A byte that isn't UTF-8 is one character to a rule.
- In I, texts with equally many hosts are in the order of their bytes. If the cursor's text goes, the
  cursor moves to its rule, and if that goes, to the next rule, or else the last.
- In a rules file, a later `mask` or `unmask` overrides an earlier one. w writes a line for every
  kind of mask, and writes a line break in a pattern as a space.
- A host with no whole line isn't done, even by the empty rule. One that has only reset its color
  after a good last line is done, since it isn't in the middle of a line.
- If there's nobody to save, s says only that no host is chosen, even after r. Once all the hosts
  that r chose have started again or gone, the rest are no longer chosen, so s counts none as left out.
- r leaves the cursor where it is. If every host is done, a move still chooses nobody until Esc.
- After r, a host's last line in the panel is the one that it's in the middle of, or else its last
  that isn't ignored, as it wrote it.
- After r, the title "2 of 3, 1 finished" counts the hosts that r chose. If a host that isn't done is
  left out of the choice, it's "2 of 3 not done" instead, and counts all those that aren't done.
