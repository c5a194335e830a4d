# chorus
A live view of one command running on many machines. Each host writes its output to its own file in
one folder. chorus masks the details that always vary, and merges the files into one transcript
that branches where hosts say different things and rejoins when they agree again.

      said  here
       200        ●   [‹time›] Upgrading ‹host›
                  ├─╮ 2 branch off: web-023 web-054
         2        │ ● Waiting for cache lock
                  ├─╯ 2 rejoin: web-023 web-054
       200     4  ●   Unpacking openssl (3.0.15-1) ...
                  ├─╮ 1 branches off: web-006
         1     1  │ ■ No space left on device
       195   195  ■   [‹time›] ‹host› finished in ‹duration›

`said` is how many hosts said the line there, and `here` is how many have got no further. ■ is a
line that nobody has gone on from. Hosts that are only behind, like the 4 above, make no branch.

A host branches off below the line that it had just said, and above that lane's next line. The
branch's own lines come there too, unless other hosts join it further down. Then the lines that
they share are drawn once, below the last place where any of them left.

A *group* is the hosts whose masked output is the same so far, so a host that rejoins keeps its own
group. In the list of groups, ╯ marks one that has rejoined the main lane, and ■ one that hasn't.

## Running it
Build it with `stet build`. Then, to watch a pretend upgrade of 200 servers:

    mkdir -p tmp/logs
    python3 demo/upgrade.py tmp/logs &
    tmp/main tmp/logs

| Key | What it does |
|-|-|
| n, N | Chooses the next or previous group, smallest first. Esc lets go of it. |
| b, B | Chooses the hosts that are behind or in the middle of a line, furthest behind first. |
| f, F | Chooses the hosts that leave at the next or previous fork. |
| Space, u | Marks or unmarks the chosen hosts. u unmarks every host. |
| s | Saves the marked hosts' names, or else the chosen ones', in saved/hosts-1.txt, -2 and so on. |
| Enter | Shows a chosen host's original lines. There, n is the next host and s saves an exact copy. |
| m | Changes the masks. |
| Arrows, j, k, Page Up, Page Down | Move. Unless a group is chosen, this chooses the hosts on that line. |
| Home or g, End or G | Go to the top, or follow the end. |
| q | Quits. |

Host names, times, durations, speeds, colors and redrawn progress bars are masked from the start.
Sizes, addresses, ids, numbers and words of your own can be too. In a pattern, `*` is any part of a
word and `?` is one character.

    tmp/main tmp/logs --mask size --unmask duration --pattern 'pid=*' --out tmp/again

With 200 hosts and a million lines in all, it starts in under 2 s and takes about 170 MB, or 900 MB
if no two lines match.

## Limits
- A file doesn't say whether its host is slow, hung or finished. So a host that stops without a word
  is only behind, however long it stays quiet. It gets no branch or group of its own, and it's saved
  with the group that it's in. Use b to find it.
- Every watched host's name is masked in every host's output, so a difference in those names alone
  is hidden. "syncing from db1" matches "syncing from db2" if both are watched hosts. To see it, read
  a host's original lines, or use `--unmask host`.

## What's proved
These hold for every input, in the calls that return. It isn't proved that nothing panics.
- Every host is in exactly one group, and no two hosts in a group have different masked lines at a
  place that both have reached (src/groups.stet).
- A host is outside the main group only if it has itself said a line that differs from that
  group's, and any two groups really disagree somewhere (src/groups.stet).
- The rows on a host's path spell out its masked lines, and a host that's behind another is on the
  same rows as far as it has got (src/story.stet). That the story has a path for every host is
  checked on every merge.
- Whatever is masked, a line's shared text and its host's details give back the line, byte for byte
  (src/masking.stet, src/fleet.stet).
- The program touches files only to read them, to make folders and to save under a name that's free.

## What's only tested
Reading the files and splitting them into lines, what the masks recognize, where branches are drawn
and where they rejoin, the lanes and head counts, the screen and its keys, and which names are
saved. So is the code that joins the proved parts, such as the whole way from a file to its exact
copy, and that the order of arrival doesn't matter. test/run.stet runs the built program on 200
hosts and a million lines.
