# chorus
chorus is for running one command, such as an upgrade, on many machines at once. Each host writes
its output to its own file in one folder, and chorus shows them all, live, as one transcript. That
branches where hosts say different things, and rejoins when they agree again. So you can see which
hosts went wrong, and save their names for a second attempt.

## An example
Run these commands from the project's top. They build chorus, make the logs of five hosts and open
them. `--done` says what the last line of a good run looks like.

    stet build
    mkdir -p tmp/example
    printf 'Upgrading web1\nUnpacking\nDone in 12s\n' > tmp/example/web1.log
    printf 'Upgrading web2\nUnpacking\nDone in 15s\n' > tmp/example/web2.log
    printf 'Upgrading web3\nWaiting for lock\nUnpacking\nDone in 41s\n' > tmp/example/web3.log
    printf 'Upgrading web4\nUnpacking\nE: No space left\n' > tmp/example/web4.log
    printf 'Upgrading web5\n' > tmp/example/web5.log
    tmp/main tmp/example --done 'Done in *'

Press r to choose the rest, which are the hosts that aren't done, and then s to save their names.
Apart from some empty rows, the screen now shows this:

     5 hosts in 3 groups, 3 done, 1 behind                                following
      said  here                                   r rest  i ignore  I list ignored
         5        ●   (start)
         5     1  ●   Upgrading ‹host›
                  ├─╮ 1 branches off: web3
         1        │ ● Waiting for lock
                  ├─╯ 1 rejoins: web3
         4        ●   Unpacking
                  ├─╮ 1 branches off: web4
         1     1  │ ■ E: No space left
    >    3     3  ■   Done in ‹duration›
    ╭ Groups, smallest first ──────────────╮╭ Chosen: 2 hosts not done ────────────╮
    │    1  ╯ Waiting for lock             ││ web4 E: No space left                │
    │    1  ■ E: No space left             ││ web5 Upgrading web5                  │
    │    3  ● the main group               ││                                      │
    ╰──────────────────────────────────────╯╰──────────────────────────────────────╯
    Saved 2 hosts in saved/hosts-1.txt
    n group  b behind  f fork  space mark  s save  enter original  m masks  q quit

Press q to quit. The list has one name on each line, ready for the second attempt, so
`cat saved/hosts-1.txt` prints:

    web4
    web5

To see it live, watch a pretend upgrade of 200 servers, which takes about half a minute:

    mkdir -p tmp/logs
    python3 demo/upgrade.py tmp/logs &
    tmp/main tmp/logs --done '*‹host› finished in *'

## Reading the screen
Details that always vary are *masked*, so that they set no host apart. A label such as ‹host› stands
in for each. The number under `said` is how many hosts said the line there, and the one under `here`
is how many have got no further. A ■ marks a line that nobody has gone on from. Hosts that are only
*behind*, like web5 above, make no branch.

The transcript runs down in *lanes*, with the main one on the left. A host branches off below the
line that it had just said, and above that lane's next line. The branch's own lines come there too,
unless other hosts join it further down. Then the lines that they share are drawn once, below the
last place where any of them left.

A branch that ends in ■ is a *dead end*, and has a lane to itself. Hosts on their way to rejoin are
drawn beside it, and lines may cross for that. Branches that rejoin may share a lane.

A *group* is the hosts whose masked output is the same so far, so a host that rejoins keeps its own
group. In the list of groups, ╯ marks one that has rejoined the main lane, and ■ one that hasn't. A
host *agrees* with another if its lines are the other's, or a beginning of them, and the *main
group* is the one that most hosts agree with. A host that's behind could still belong to several
groups. It goes in the one of those that most hosts agree with.

## Keys
| Key | What it does |
|-|-|
| n, N | Chooses the next or previous group, smallest first. Esc lets go of it. |
| b, B | Chooses the hosts that are behind or in the middle of a line, furthest behind first. |
| f, F | Chooses the hosts that leave at the next or previous fork. |
| r | Chooses the rest: the hosts that aren't done. It needs `--done`. Esc lets go of them. |
| Space, u | Marks or unmarks the chosen hosts. u unmarks every host. |
| s | Saves the marked hosts' names, or else the chosen ones', in saved/hosts-1.txt, -2 and so on. It then unmarks every host. |
| Enter | Shows a chosen host's original lines. There, n shows the next host and s saves an exact copy. |
| m | Changes the masks. |
| i | Opens a box with a rule to ignore the line at the cursor, or a branch's first line. |
| I | Lists what's ignored. There, Space marks hosts, d removes a rule and w saves the rules. |
| Arrows, j, k, Page Up, Page Down | Move the cursor. Unless a group or the rest is chosen, this chooses the hosts on that line. |
| Home or g | Goes to the top. |
| End or G | Follows the end as output arrives. |
| q | Quits. |

Files are saved in the folder saved, or in the one that `--out` names. Only you can read an exact
copy, while lists and rules files get the mode that your umask gives.

The panel on the right lists the hosts that you've chosen. You make a choice with n, b, f, r or Esc,
or by moving while neither a group nor the rest is chosen. Hosts may leave it, but those that reach
its line, fork or group later aren't chosen. The panel's title then says so, as in "1 of 6". The
choice takes in new hosts only while you follow the end with neither a group nor the rest chosen.

## Saving the hosts that aren't done
`--done` takes a rule like those for ignoring, below, and can be repeated. A host is *done* when its
last line is whole and matches one of them. The header counts those hosts. They're never behind, and
b passes over them.

r chooses all the others, whatever their groups, and shows each with its last line. One that
finishes leaves the choice. One that stops being done, starts again or appears after r isn't chosen
until you press r again, and any marked hosts are saved in place of the chosen ones. If the list
lacks a host that isn't done, s says so:

    Careful: left out 1 not done. Saved 7 hosts in saved/hosts-2.txt

Only the end counts, so a host that reports an error and then ends as usual is done. Use n to find
those. Ignored lines after a good last line leave a host done, and so does ignoring that line
itself.

## Masks
Host names, times, durations, speeds, colors and redrawn progress bars are masked from the start.
Sizes, addresses, ids, numbers and words of your own can be too, by pressing m or with these
options:

    tmp/main tmp/logs --mask size --unmask duration --pattern 'pid=*'

In a pattern, `*` is any part of a word and `?` is one character. A backslash makes the next
character plain, so write `\\` for one.

A name such as root@web1:2222 also masks web1. That's what is left without `user@` and, if it has
just one colon, without a port of digits. The screen and saved lists keep the whole name.

## Ignoring harmless lines
No mask helps where only some hosts say a line. In this run, such lines make over 100 groups:

    python3 demo/upgrade.py tmp/logs --noisy &
    tmp/main tmp/logs

The demo picks its troubles at random, so your counts will differ a little from these:

     200 hosts in 111 groups, 3 behind
       200        ●   (start)
    >             ├─╮ 41 branch off: web-001 web-003 web-004 web-008 and 37 more
        41        │ ● Warning: Permanently added '‹host›' (ED25519) to the list

Go to a harmless line with f or n, and press i. The box has a rule for just that line. Edit it if
you like, as from `Hit:1 bookworm-main InRelease` to `Hit:*`. The box says how many more lines that
would ignore, and Enter adds it. With four rules, n goes straight to the failures:

     200 hosts in 6 groups, 3 behind, 839 lines ignored
       200        ●   (start)
                  ├─╮ 1 branches off: web-053
    >    1     1  │ ■ ssh: connect to host ‹host› port 22: Connection refused

A rule that's too wide could hide an error, so press I to see what each hides. The texts that fewest
hosts said come first, and a line counts under the first rule that matches it. Left and Right scroll
a long text, and Esc goes back. A host's original lines still have the ignored ones, and show a ~
beside each.

     hosts   each rule, and the texts that it hides
    >        597 lines on 199 hosts by 'Hit:*'
        62   Hit:2 bookworm-updates InRelease  web-009 web-012 web-015 web-019
        63   Hit:1 bookworm-security InRelease  web-005 web-007 web-008 web-009

A rule is a pattern for a whole line, as it reads under the current masks. `*` is any text, `?` is
one character, and a backslash makes the next character plain. Case and leading spaces count, and
trailing spaces don't. The empty rule matches blank lines. A rule of stars alone is refused, and an
unfinished line is never ignored.

## Keeping rules and masks for the next run
In I's list, w saves the rules and the masks in saved/rules-1.txt, -2 and so on. Start the next run
with that file. The other options apply after it, and `--ignore`, or `-i`, adds a rule.

    tmp/main tmp/logs --rules saved/rules-1.txt --ignore 'Get:*'

Each line of the file is `ignore RULE`, `done RULE`, `mask KIND`, `unmask KIND` or `pattern WORDS`.
Blank lines, and those that begin with #, are skipped. If a line is wrong, chorus says which, and
exits with 2.

    unmask size
    ignore Warning: Permanently added *
    ignore Hit:*
    ignore W: ‹host› has * old kernels
    ignore

## Terminal codes
Codes that show nothing are masked with the colors: the bell, `\016`, `\017`, `\e7`, `\e8`, `\e=`,
`\e>`, and a window title or a link. A title that isn't ended on its line hides nothing.

A redrawn line reads as its last version that has anything to see. A version begins after a
*return*, which is `\r`, `\e[G`, `\e[0G` or `\e[1G`. A backspace takes back the character before it,
but never goes past a return. `\e[2K` wipes the line so far, and so does `\e[K` or `\e[0K` if
nothing was drawn since a return. `--unmask redraw` leaves all of this in the text, colors and other
codes too.

## Speed and memory
With 200 hosts and a million lines in all, chorus starts in under 1 s. It takes 170 to 230 MB, or
400 MB if the lines are in color. If the hosts all differ, that's up to about 3 s and 550 MB.

Twenty rules add next to nothing unless most lines differ. Then they add about half a second,
changing one takes about a second, and memory can reach 750 MB. Ignored lines at the end of a host's
output are matched against the done rules at each change. If that's all of a million lines, it adds
up to 0.1 s for each done rule.

## Limits
### Files
- A file doesn't say whether its host is slow, hung or finished. So a host that stops without a word
  is only behind, however long it stays quiet. It gets no branch or group of its own, and it's saved
  with the group that it's in. Use b to find it. And a host that adds an error after everyone else's
  last line is only ahead. It's the one at the end of the transcript. With `--done`, r finds both.
- Stray files in the folder, such as web1.err, web4.log.1 and nohup.out, are hosts too, and r and s
  can save them. An error in web1.err leaves web1 itself done.
- A link out of the folder isn't followed. It's a host that says nothing, with a warning.
- A last line with no line break is shown as unfinished, and never sets a group apart. To choose its
  hosts, move to it.

### Rules and saving
- A host whose file is removed is left out of r's list without a word, unless it's marked.
- `‹host›` in a done rule is any watched host's name. If web2 hangs after "db1 finished in 3s", and
  db1 is watched, `--done '‹host› finished in *'` takes web2 for done.
- A rule that ignores an error after a good last line makes that host done.
- A second `--rules` replaces the first, though `--ignore` and `--done` add up.
- A disk that ignores modes, such as FAT, can't keep an exact copy private.

### Masks
- Every watched host's name is masked in every host's output, so a difference in those names alone
  is hidden. "syncing from db1" matches "syncing from db2" if both are watched hosts. To see it,
  read a host's original lines, or use `--unmask host`.
- A name of digits alone isn't masked as a host's, since that would hide exit codes. So hosts that
  print such a name of their own differ, unless you use `--mask number` or a pattern.
- A mask goes by a detail's shape. The ports 22:22 are taken for a time, and 512m for a duration.
  Some forms need a pattern, such as 9:05, 3:04PM, 3 days, the kernel's [12.345678], and a name that
  touches other letters, as in Chinese.
- In "06:45:01,200", the 200 is part of the time, so hosts that differ only there are one group.
- Moving to another row isn't followed, so progress that's redrawn over several rows can set hosts
  apart.
- An error that's drawn over or erased is hidden, like any progress. A host's original lines still
  have it, and so does an exact copy.

### The screen
- The main group is only the largest, and may be a failure. It's listed without its error, and n
  visits it last.
- Following rests on the main lane's last line, even if that's a failure. If most hosts refused the
  connection, that's the refusal, and the newest lines of those that went on are just above it.
- Hosts are lined up one group at a time, and not in the best possible way. If the main group met
  trouble too and the run has several troubles, or if one message comes up at several places, a host
  can rejoin late or not at all. Some lines are then shown twice. Its group isn't affected.
- There are five lanes beside the main one. While all five are in use, further branches have to
  share them, and a host may be drawn through a dead end that it didn't enter. The counts are still
  right.
- Long names can leave no room for a host's line in the panel. Press Enter to read it.

## What's proved and what's only tested
In short, these are proved for every input:
- Every host is in exactly one group, and one that's merely behind is never set apart for that.
- No byte that was read is lost, and an exact copy has them all.
- The number beside a line is right, and each branch has just the hosts that take it.
- A saved list has just the marked or chosen hosts, and no file is ever overwritten.

These are only tested: how the files are read, what a mask hides, what a rule matches, what each
option and key does, and how the screen is drawn.

### What's proved, in detail
The proofs begin at the bytes that were read for each host, and end at what's handed to the screen
or the disk. They take the masks and rules as given. It isn't proved that the program never panics
or hangs.

**A host's output** (src/fleet.stet, src/merge.stet)
- No change of masks or rules, and no other host's coming or going, loses any of a host's bytes.
- Two lines count as the same just when they read the same under the current masks.
- A host's lines don't depend on the pieces in which its bytes arrived, and the groups and the
  transcript are never out of date with what has been read.

**Ignoring** (src/sieve.stet, src/tallies.stet, src/promises.stet)
- A whole line is ignored just when a rule matches it under the current masks. No such line goes
  into the groups or the transcript, so the next two lists are about the other whole lines.
- Each whole line is either in the transcript or in the list that's made for I, never both. That
  list has each rule and each ignored text once, with the right count and hosts. The count of all
  ignored lines is right too.

**Groups** (src/groups.stet)
- No two hosts in a group have different lines at a place that both have reached. Any two groups
  really disagree somewhere, and so does the main group with each host outside it.
- No group is larger than the main one. Of the groups that a host could still belong to, it's in one
  that the most hosts agree with.

**The transcript** (src/transcript.stet, src/promises.stet)
- Each of a host's lines is in the transcript once, in the order in which it said them. That none is
  left out is checked on every merge.
- `said` and `here` are right, and an unfinished line that's listed has just the hosts that are in
  the middle of that text there.
- A branch, a skip or a rejoin has just the hosts that take it, and stands between two lines that
  each said one after the other. No host changes lanes, or leaves out its lane's next line, without
  one.
- Where a host branches off or skips ahead, the nearest line above in the lane that it leaves is the
  one that it had just said.
- A host that has written only the beginning of another's output, even half a line, never branches
  off, skips or rejoins without the other. One that differs from nobody stays in the main lane.
- A host counts as behind just when it isn't done, and another has gone on from its last line.

**Done** (src/fleet.stet, src/app.stet, src/view.stet, src/promises.stet)
- A host is done just when one of its whole lines matches a done rule, any later ones are ignored,
  and the masks leave nothing after its last line break. The done rules change no group, count or
  fork.
- At the moment when you choose the rest, just the hosts that aren't done are chosen. If a list is
  saved while the rest are chosen, and it lacks any that aren't done, the message begins with how
  many.

**Choosing and saving** (src/app.stet, src/saving.stet, src/main.stet)
- A saved list has each of its hosts once, on a line of its own.
- Unless you're following the end with neither a group nor the rest chosen, the choice has just the
  hosts that you chose and that are still there. No new output, file, mask, rule or mark adds to
  them, and a host that's seen to start again or go is out for good. Nor does a move add any while a
  group or the rest is chosen.
- Marking and unmarking in the transcript change just the chosen hosts' marks, and saving a list
  clears them all. New output, a change of rules, a move or a save that fails changes none.
- The program touches files only to read them, to make folders, and to save a list, an exact copy or
  the current rules and masks under a name that's free. An exact copy is always saved as a private
  file.

### What's only tested, in detail
**Files**
- A file that's replaced, emptied or removed is noticed. The tests compare the view with the files
  after random changes, and with reads that fail.
- The whole picture is the same whatever order the output arrived in.
- A private file has mode 600, and a saved rules file reads back the same.

**Masks and rules**
- Every host's name is masked unless it's digits alone, also without its user and its port.
- Codes that show nothing make no difference, and a redrawn line reads as its last version. The
  tests put such codes between any two bytes, and compare random redraws with a plain model.
- The search for a line's last version passes over the earlier ones, if each ends in `\r`.
- The groups, counts and forks come out just as if the ignored lines had never been written.
- Wrong rules and rules files are refused, and the rule that i offers matches just its own line.

**The transcript**
- Only tests check where a branch rejoins, which way is the main lane, and which line sets a group
  apart.
- A branch's own lines come before its lane goes on, and every unfinished line is listed.
- While a lane is free, only a dead end's own hosts are drawn through it. The test follows each host
  of random runs down the screen.

**Choosing**
- The choice is of the place and the hosts that you meant, and stays so as output arrives.
- The message after s counts hosts as left out only while the rest are chosen and some are missing.
- i's box has the right counts. I's list stays up to date and in order, has each line under the
  first rule that matches it, keeps its cursor in place and marks the right hosts.

test/run.stet runs the built program on 200 hosts and a million lines, and test/rules.py times that
with twenty rules, and with `--done`. `stet prove --thorough` runs the proofs, and
`stet test --thorough --scripts` runs all the tests.
