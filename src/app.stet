// The merged output, and where the user is in it. This module knows nothing about the screen.
import ./fleet { Fleet }
import ./merge { Merge }
import ./transcript { Entry, last_row }

// Entries move as output arrives, so the cursor holds on to the last of a host's first `lines`
// lines, and stays `offset` entries from it.
type Anchor { host: Text, lines: Size, offset: Int }

// `cursor` is a position in the transcript. It follows the end while there's no anchor.
pub type App {
  pub readonly fleet: Fleet,
  pub readonly merge: Merge,
  pub readonly cursor: Size,
  anchor: Anchor? = none,
}

pub fn App.new(take fleet: Fleet) -> App {
  merge = Merge(fleet)
  App { cursor: merge.transcript.entries.size - 1, fleet, merge }
}

// `change` returns whether it changed the fleet.
pub fn App.update(edit self, change: fn(edit Fleet) -> Bool) {
  if not change(edit @fleet) { return }
  @merge = Merge(@fleet)
  @cursor = @nearest_entry(
    if @anchor is some(anchor) { @locate(anchor) else @cursor } else { @last_entry() }
  )
}

fn App.locate(self, anchor: Anchor) -> Int? {
  path = @merge.paths[try @fleet.find(anchor.host)]
  @merge.transcript.entry_of[last_row(try path.slice(0, anchor.lines))] + anchor.offset
}

fn App.last_entry(self) -> Size { @merge.transcript.entries.size - 1 }

fn App.nearest_entry(self, position: Int) -> Size { position.clamp(0, @last_entry()) }

pub fn App.entry(self) -> read Entry { @merge.transcript.entries[@cursor] }

pub fn App.is_following(self) -> Bool { @anchor is none }

pub fn App.follow(edit self) {
  @anchor = none
  @cursor = @last_entry()
}

// Moves the cursor as near as it can go.
pub fn App.move_to(edit self, position: Int) {
  @cursor = @nearest_entry(position)
  row = @entry().row
  host = @merge.hosts_of(@entry()).first() else return
  @anchor = Anchor {
    host: @fleet.hosts[host].name,
    lines: @merge.lines_up_to(host, row),
    offset: @cursor - @merge.transcript.entry_of[row],
  }
}
