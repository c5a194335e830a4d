# chorus
A live view of one command running on many machines. Each host writes its output to its own file in
one folder. chorus masks the details that always vary, and merges the files into one transcript
that branches where hosts say different things and rejoins when they agree again.

      said  here
       200        ●   [‹time›] Upgrading ‹host›
                  ├─╮ 2 branch off: web-023 web-054
         2        │ ● Waiting for cache lock
                  ├─╯ 2 rejoin: web-023 web-054
       200     4  ●   Unpacking openssl (3.0.15-1) ...
                  ├─╮ 1 branches off: web-006
         1     1  │ ■ No space left on device
       195   195  ■   [‹time›] ‹host› finished in ‹duration›

`said` is how many hosts said the line there, and `here` is how many have got no further. ■ is a
line that nobody has gone on from. Hosts that are only behind, like the 4 above, make no branch.

A host branches off below the line that it had just said, and above that lane's next line. The
branch's own lines come there too, unless other hosts join it further down. Then the lines that
they share are drawn once, below the last place where any of them left.

A branch that ends in ■ is a *dead end*, and has a lane to itself. Hosts on their way to rejoin are
drawn beside it, and lines may cross for that. Branches that rejoin may share a lane.

A *group* is the hosts whose masked output is the same so far, so a host that rejoins keeps its own
group. In the list of groups, ╯ marks one that has rejoined the main lane, and ■ one that hasn't.

## Running it
Build it with `stet build`. Then, to watch a pretend upgrade of 200 servers:

    mkdir -p tmp/logs
    python3 demo/upgrade.py tmp/logs &
    tmp/main tmp/logs

| Key | What it does |
|-|-|
| n, N | Chooses the next or previous group, smallest first. Esc lets go of it. |
| b, B | Chooses the hosts that are behind or in the middle of a line, furthest behind first. |
| f, F | Chooses the hosts that leave at the next or previous fork. |
| r | Chooses the rest: the hosts that aren't done. It needs `--done`. Esc lets go of them. |
| Space, u | Marks or unmarks the chosen hosts. u unmarks every host. |
| s | Saves the marked hosts' names, or else the chosen ones', in saved/hosts-1.txt, -2 and so on. |
| Enter | Shows a chosen host's original lines. There, n is the next host and s saves an exact copy, which only you can read. |
| m | Changes the masks. |
| i | Opens a box with a rule to ignore the line at the cursor, or a branch's first line. |
| I | Lists what's ignored. There, Space marks hosts, d removes a rule and w saves the rules. |
| Arrows, j, k, Page Up, Page Down | Move. Unless a group or the rest is chosen, this chooses the hosts on that line. |
| Home or g, End or G | Go to the top, or follow the end. |
| q | Quits. |

A choice is made by n, b, f, r, Esc, or a move while no group is chosen. Hosts may leave it, but those
that reach its line, fork or group later aren't chosen, and the panel's title then says so, as in
"1 of 6". Only while you follow the end with no group chosen does the choice take in new hosts. In
all of this, the rest are like a group.

Host names, times, durations, speeds, colors and redrawn progress bars are masked from the start.
Sizes, addresses, ids, numbers and words of your own can be too. In a pattern, `*` is any part of a
word and `?` is one character. A backslash makes the next character plain, so write `\\` for one.

    tmp/main tmp/logs --mask size --unmask duration --pattern 'pid=*' --out tmp/again

A name such as root@web1:2222 also masks web1: what's left without `user@` and, if that has just one
colon, without a port of digits. The screen and saved lists keep the whole name.

Codes that show nothing are masked with the colors: the bell, `\016`, `\017`, `\e7`, `\e8`, `\e=`,
`\e>`, and a window title or a link. A title that isn't ended on its line hides nothing.

A redrawn line reads as its last version that has anything to see. A version begins after a *return*,
which is `\r`, `\e[G`, `\e[0G` or `\e[1G`. A backspace takes back the character before it, but never
goes past a return. `\e[2K` wipes the line so far, and so does `\e[K` or `\e[0K` if nothing was drawn
since a return. `--unmask redraw` leaves all of this in the text, colors and other codes too.

With 200 hosts and a million lines in all, it starts in under 1 s and takes about 170 MB, or 400 MB
if they're in color. If the hosts all differ, that's up to about 3 s and 550 MB. Twenty rules add
next to nothing unless most lines differ. Then they add about half a second, changing one takes about
a second, and memory can reach 750 MB.

## Saving the hosts that aren't done
If you know how a good run ends, say so with `--done`. It takes a rule like those for ignoring, below,
and can be repeated. A host is *done* when its last line is whole and matches one of them.

    python3 demo/upgrade.py tmp/logs &
    tmp/main tmp/logs --done '*‹host› finished in *'

The header counts those hosts. They're never behind, and b passes over them. When the run has ended,
press r to choose all the others, whatever their groups, and s to save them for a second attempt:

     200 hosts in 6 groups, 193 done, 3 behind
    >  193   193  ■   [‹time›] ‹host› finished in ‹duration›
    ╭ Groups, smallest first ──────────────╮╭ Chosen: 7 hosts not done ────────────╮
    │    1  ■ ssh: connect to host ‹host› p││ web-007 *** nginx.conf (Y/I/N/O/D/Z) │
    │    2  ╯ Job for nginx.service failed ││ web-113 E: Sub-process /usr/bin/dpkg │
    │    3  ■ dpkg: error processing archiv││ web-118 Unpacking openssl (3.0.15-1) │
    │    5  ╯ skips to Unpacking nginx (1.2││ web-125 *** nginx.conf (Y/I/N/O/D/Z) │
    │    9  ╯ Waiting for cache lock: Could││ web-147 E: Sub-process /usr/bin/dpkg │
    │  180  ● the main group               ││ and 2 more                           │
    ╰──────────────────────────────────────╯╰──────────────────────────────────────╯
    Saved 7 hosts in saved/hosts-1.txt

Each is shown with its last line, and one that finishes leaves the choice. One that stops being done,
starts again or appears after r isn't chosen until you press r again, and any marked hosts are saved
in place of the chosen ones. If the list lacks a host that isn't done, s says so:

    Careful: left out 1 not done. Saved 7 hosts in saved/hosts-2.txt

Only the end counts, so the two hosts above whose nginx failed are done. Use n to find those. Ignored
lines after a good last line leave a host done, and so does ignoring that line itself.

## Ignoring harmless lines
No mask helps where only some hosts say a line. In this run, such lines make over 100 groups:

    python3 demo/upgrade.py tmp/logs --noisy &
    tmp/main tmp/logs

     200 hosts in 111 groups, 3 behind
       200        ●   (start)
    >             ├─╮ 41 branch off: web-001 web-003 web-004 web-008 and 37 more
        41        │ ● Warning: Permanently added '‹host›' (ED25519) to the list

Go to a harmless line with f or n, and press i. The box has a rule for just that line. Edit it if you
like, as from `Hit:1 bookworm-main InRelease` to `Hit:*`. The box says how many more lines that would
ignore, and Enter adds it. With four rules, n goes straight to the failures:

     200 hosts in 6 groups, 3 behind, 839 lines ignored
       200        ●   (start)
                  ├─╮ 1 branches off: web-053
    >    1     1  │ ■ ssh: connect to host ‹host› port 22: Connection refused

A rule that's too wide could hide an error, so press I to see what each hides. The texts that fewest
hosts said come first, and a line counts under the first rule that matches it. Left and Right scroll
a long text, and Esc goes back. A host's original lines still have the ignored ones, each beside a ~.

     hosts   each rule, and the texts that it hides
    >        597 lines on 199 hosts by 'Hit:*'
        62   Hit:2 bookworm-updates InRelease  web-009 web-012 web-015 web-019
        63   Hit:1 bookworm-security InRelease  web-005 web-007 web-008 web-009

There, w saves the rules and the masks in saved/rules-1.txt, -2 and so on. Start the next run with
that file. The other options apply after it, and `--ignore`, or `-i`, adds a rule.

    tmp/main tmp/logs --rules saved/rules-1.txt --ignore 'Get:*'

Each line of the file is `ignore RULE`, `done RULE`, `mask KIND`, `unmask KIND` or `pattern WORDS`.
Blank lines, and those that begin with #, are skipped. If a line is wrong, chorus says which, and
exits with 2.

    unmask size
    ignore Warning: Permanently added *
    ignore Hit:*
    ignore W: ‹host› has * old kernels
    ignore

A rule is a pattern for a whole line, as it reads under the current masks. `*` is any text, `?` is one
character, and a backslash makes the next character plain. Case and leading spaces count, and trailing
spaces don't. The empty rule, which is last above, matches blank lines. A rule of stars alone is
refused, and an unfinished line is never ignored.

## Limits
- A file doesn't say whether its host is slow, hung or finished. So a host that stops without a word
  is only behind, however long it stays quiet. It gets no branch or group of its own, and it's saved
  with the group that it's in. Use b to find it. And a host that adds an error after everyone else's
  last line is only ahead. It's the one at the end of the transcript. With `--done`, r finds both.
- Ignored lines at the end of a host's output are matched against the done rules at each change. If
  that's all of a million lines, it adds up to 0.1 s for each done rule.
- A last line with no line break is shown as unfinished, and never sets a group apart. To choose its
  hosts, move to it.
- Following rests on the main lane's last line, even if that's a failure. If most hosts refused the
  connection, that's the refusal, and the newest lines of those that went on are just above it.
- A disk that ignores modes, such as FAT, can't keep an exact copy private.
- A link out of the folder isn't followed. It's a host that says nothing, with a warning.
- Every watched host's name is masked in every host's output, so a difference in those names alone
  is hidden. "syncing from db1" matches "syncing from db2" if both are watched hosts. To see it, read
  a host's original lines, or use `--unmask host`.
- A name of digits alone isn't masked as a host's, since that would hide exit codes. So hosts that
  print such a name of their own differ, unless you use `--mask number` or a pattern.
- A mask goes by a detail's shape. The ports 22:22 are taken for a time, and 512m for a duration.
  Some forms need a pattern, such as 9:05, 3:04PM, 3 days, the kernel's [12.345678], and a name that
  touches other letters, as in Chinese.
- Moving to another row isn't followed, so progress that's redrawn over several rows can set hosts
  apart.
- An error that's drawn over or erased is hidden, like any progress. A host's original lines still
  have it, and so does an exact copy.
- Hosts are lined up one group at a time, and not in the best possible way. If the main group met
  trouble too and the run has several troubles, or if one message comes up at several places, a host
  can rejoin late or not at all. Some lines are then shown twice. Its group isn't affected.
- There are five lanes beside the main one. While all five are in use, further branches have to share
  them, and a host may be drawn through a dead end that it didn't enter. The counts are still right.

## What's proved
These hold for every input, but it isn't proved that the program never panics or hangs. The proofs
begin at the bytes that were read for each host, and end at what's handed to the screen or the disk.

They take the masks and rules as given. So for all that follows, these are only tested: what a mask
hides, what a rule matches, that your options and rules file take effect, what each key does, and
how the screen is drawn.

**A host's output** (src/fleet.stet, src/masking.stet, src/merge.stet, src/original_view.stet)
- The merged view gives back all the bytes that were read for a host, and that's what an exact copy
  holds. Ignoring lines, changing the masks, and other hosts coming or going lose none of them.
- Two lines count as the same just when they read the same under the current masks. Those masks are
  made from the ones that are switched on, and from every host's name.
- A host's lines don't depend on the pieces in which its bytes arrived, and the groups and the
  transcript are never out of date with what has been read (src/app.stet, src/watcher.stet).

**Ignoring** (src/sieve.stet, src/tallies.stet, src/merge.stet, src/promises.stet)
- A whole line is ignored just when a rule matches it under the current masks, whenever it arrived.
- Each whole line of each host is either in the transcript or in the list that's made for I, never
  both. The header's count of ignored lines is right.
- That list has each rule and each ignored text once, with the number of its lines and just the hosts
  that said them.
- No ignored line goes into working out the groups, head counts and forks. That these come out just
  as if those lines had never been written is only tested.

**Groups** (src/groups.stet). Here and in the transcript, a host's lines are its whole lines, once
masked, without the ignored ones.
- Every host is in exactly one group, and no two hosts in a group have different lines at a place
  that both have reached.
- A host is outside the main group only if it has itself said a line that differs from that
  group's, and any two groups really disagree somewhere.
- A host *agrees* with another if its lines are the other's, or a beginning of them. The main group
  is all those that agree with its furthest host. No host has more that agree with it, and no group
  is larger.
- Of the groups that a host could still belong to, it's in one that the most hosts agree with.

**The transcript** (src/story.stet, src/turns.stet, src/transcript.stet, src/promises.stet)
- All of a host's lines are in the transcript, in the order in which it said them, and none of them
  is listed twice. That none is left out is checked on every merge.
- `said` is the number of hosts that said the line there, and `here` is the number for which it's
  the last. An unfinished line that's listed has just the hosts that are in the middle of that text
  there.
- A branch, a skip or a rejoin has just the hosts that take it, each once, and stands between two
  lines that each of them said one after the other. A host that changes lanes, or doesn't say the
  line that its lane goes on with, is always in one.
- Where a host branches off or skips ahead, the nearest line above in the lane that it leaves is the
  one that it had just said.
- A host that has written only the beginning of another's output, even half a line, never branches
  off, skips or rejoins without the other. One whose lines differ from nobody's, as far as both have
  got, stays in the main lane and does none of those.
- A host counts as behind just when it isn't done, and another has gone on from its last line
  (src/merge.stet).

**Done** (src/fleet.stet, src/merge.stet, src/app.stet, src/promises.stet)
- A host is done just when one of its whole lines matches a done rule under the current masks, any
  later ones are ignored, and the masks leave nothing after its last line break. With no such rule,
  no host is done.
- The done rules change no group, head count or fork.
- At the moment when you choose the rest, just the hosts that aren't done are chosen. If nothing is
  marked, those are the ones to save, each once. With no done rule, the choice stays as it was.
- If a list is saved while the rest are chosen, and it lacks any hosts that aren't done, the message
  begins with just how many (src/view.stet). That it has no such count otherwise is only tested.

**Choosing and saving** (src/app.stet, src/view.stet, src/saving.stet, src/main.stet)
- A saved list has just the marked hosts, or else the chosen ones, each once and on a line of its
  own.
- A choice is of a group, of a line or fork, of the hosts that are waiting at a line, or of the rest.
  It has just the hosts that you chose and that are still there. While you follow the end with
  neither a group nor the rest chosen, it has all the hosts at the cursor instead. That it's the
  place and the hosts that you meant, and stays so as output arrives, is only tested.
- Unless you're following the end in that way, new output, files, masks, rules and marks never bring
  in a host that you didn't choose. Nor does a move while a group or the rest is chosen. A host that's
  seen to start again or go is out of the choice for good.
- In the transcript, marking and unmarking change just the chosen hosts' marks, and saving a list
  clears them all. New output, a change of rules, a move or a save that fails changes none.
- The program touches files only to read them, to make folders and to save a list, an exact copy or
  the current rules and masks under a name that's free. A save that succeeds has written one file.
- An exact copy is only ever saved as a private file. That this gives it mode 600 is only tested.

## What's only tested
Besides those that are named above:
- Reading the files, and noticing one that's replaced, emptied or removed. The tests compare the view
  with the files after random changes, and with reads that fail.
- That every host's name is masked unless it's digits alone, also without its user and port.
- That codes which show nothing make no difference, and what's left of a redrawn line. The tests put
  such codes between any two bytes, and compare random redraws with a plain model.
- Where a branch rejoins, which way is the main lane, and that a branch's own lines come before its
  lane goes on. So is the line that sets a group apart, and that every unfinished line is listed.
- Which lane each branch is drawn in, and that only a dead end's own hosts are drawn through it while
  a lane is free. The test follows each host of random runs down the screen.
- The rule that i offers and its counts. In I's list: that it stays up to date, its order, that a
  line is under the first rule that matches it, its cursor, and whom Space marks.
- That a saved rules file reads back the same, and which files and rules are refused.
- That the whole picture is the same whatever order the output arrived in.

test/run.stet runs the built program on 200 hosts and a million lines, and test/rules.py times that
with twenty rules, and with `--done`.
