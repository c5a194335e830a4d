# Notes

## Open questions
- **Does a host that rejoins go back into the main group?** SPEC.md says that the transcript
  rejoins, and speaks of a "current group". Here the transcript rejoins but the group stays apart,
  since a host that printed an error and then "Done" is one that the administrator has to find.
- **How can a finished host be told from a slow one?** A file doesn't say. So a host that stops
  early without a word is behind, and never different, however long it stays quiet.

## Rules that must always hold
1. Every host is in exactly one group.
2. A host that's merely behind, even in the middle of a line, is never shown as different.
3. Hosts that said different things are never in one group, unless a mask covers the difference.
4. I can get any host's output back from the merged view, byte for byte.
5. The number beside a line is the number of hosts that said it there.
6. A saved list has just the hosts that I chose, and saving never overwrites a file.
7. What I see depends on what the files hold now, and not on the order in which it arrived.
