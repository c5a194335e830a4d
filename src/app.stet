// The merged output, and where the user is in it. This module knows nothing about the screen.
import ./fleet { Attempt, Fleet, HostId }
import ./masks { MaskSettings }
import ./merge { Merge }
import ./rules { Rule }
import ./transcript { Entry, EntryKind, last_row }

// The last of the first `lines` lines of an attempt, and the host's entry of this kind there.
// Ignored lines are counted, so that it means the same under any rules.
type Anchor { attempt: Attempt, lines: Size, kind: EntryKind }

// Where the user has chosen hosts: in the entry at the cursor, among those that are waiting there,
// in a group, or among the rest, which aren't done. It's nobody once they've all started again or
// gone.
pub type Visit = entry | waiting | group | rest | nobody

// Whether the choice stays as it is when the cursor moves.
fn Visit.outlasts_moves(self) -> Bool { self is :group | :rest }

// `cursor` is a position in the transcript. `marked` has the names that have been gathered for a
// second attempt.
//
// `picked` has the hosts that were visited when the choice was made, so that none that comes later
// is chosen. Groups change as output arrives, so one is known by the first of them.
//
// Entries move as output arrives, so the cursor holds on to the first of its `anchors`, and follows
// the end if it has none. A position or a distance from a line wouldn't do, since other hosts'
// entries can come there, and then those hosts would be chosen and saved.
pub type App {
  pub readonly fleet: Fleet,
  pub readonly merge: Merge,
  // This changes whenever the fleet does.
  pub readonly revision: Int = 0,
  pub readonly cursor: Size,
  pub readonly visit: Visit = :entry,
  pub readonly marked: Set<Text> = Set(),
  picked: List<Attempt> = [],
  anchors: List<Anchor> = [],
}
  // What's shown is never out of date.
  claim identical(@merge, Merge(@fleet)) and @merge.spells_out(@fleet)
  claim @merge.knows_who_is_done(@fleet)
  claim every name in @marked { fleet.is_one_line(name) }
  // Only the user marks or unmarks a host.
  claim every method except [toggle_marks, toggle_marks_of, clear_marks] {
    identical(@marked, old @marked)
  }
  // Only the user adds to a choice, and a host that starts again or goes is out of it for good.
  claim every method except [
    choose,
    move_to,
    follow,
    end_visit,
    visit_group,
    visit_rest,
    visit_waiting,
    visit_fork,
  ] { @adds_no_host_to(old self) }
  claim every attempt in @picked { @fleet.has_attempt(attempt) }

spec fn App.adds_no_host_to(self, before: App) -> Bool {
  before.is_live() or (not @is_live() and every attempt in @picked { before.picked.has(attempt) })
}

pub fn App.new(take fleet: Fleet) -> App {
  merge = Merge(fleet)
  App { cursor: merge.transcript.entries.size - 1, fleet, merge }
}

// `change` returns whether it changed the fleet.
pub fn App.update(edit self, change: fn(edit Fleet) -> Bool) {
  if not change(edit @fleet) { return }
  @merge = Merge(@fleet)
  @revision += 1
  had_picked = not @picked.is_empty()
  @picked.retain(attempt => @fleet.has_attempt(attempt))
  if @visit.outlasts_moves() and had_picked and @picked.is_empty() { @visit = :nobody }

  if @is_following() {
    @cursor = @last_entry()
    return
  }

  @anchors.retain(anchor => @fleet.has_attempt(anchor.attempt))
  if @anchors.first() is some(anchor) {
    @cursor = @locate(anchor)
  } else {
    @move_to(@cursor)
    if not @visit.outlasts_moves() { @choose(:nobody, []) }
  }
}

pub fn App.set_masks(edit self, settings: MaskSettings) {
  @update((edit hosts) => {
    hosts.set_masks(settings)
    true
  })
}

// Returns false if the rule is already there.
pub fn App.add_ignore_rule(edit self, rule: Rule) -> Bool {
  if @fleet.setup.ignore_rules.has(rule) { return false }
  @set_ignore_rules(@fleet.setup.ignore_rules + [rule])
  true
}

pub fn App.remove_ignore_rule(edit self, rule: Rule) {
  @set_ignore_rules(@fleet.setup.ignore_rules.filter(other => other != rule))
}

fn App.set_ignore_rules(edit self, wanted: List<Rule>) {
  @update((edit hosts) => {
    hosts.set_ignore_rules(wanted)
    true
  })
}

fn App.locate(self, anchor: Anchor) -> Size {
  host = @fleet.find(anchor.attempt.host) else panic("an anchor goes when its host does")
  row = last_row(@merge.paths[host][..@merge.steps_in(host, anchor.lines)])
  if anchor.kind != :line and @merge.transcript.find(host, row, anchor.kind) is some(at) {
    return at
  }

  // An unfinished line that has gone has become the host's next line.
  next = if anchor.kind == :unfinished { @merge.row_of(host, anchor.lines) } else { none }
  @merge.transcript.entry_of[next else row]
}

fn App.last_entry(self) -> Size { @merge.transcript.entries.size - 1 }

pub fn App.entry(self) -> read Entry { @merge.transcript.entries[@cursor] }

pub fn App.is_following(self) -> Bool { @anchors.is_empty() }

// Whether the choice takes in the hosts that arrive.
fn App.is_live(self) -> Bool { @is_following() and @visit == :entry }

pub fn App.follow(edit self) {
  claim if old @visit is :group | :rest { @adds_no_host_to(old self) }

  @move_to(@last_entry())
  @anchors.clear()
}

// Moves the cursor as near as it can go. A group, or the rest, stays chosen, so that its story can
// be read.
pub fn App.move_to(edit self, position: Int) {
  claim if old @visit is :group | :rest { @visit == old @visit and @picked == old @picked }

  @cursor = position.clamp(0, @last_entry())
  hosts = @merge.hosts_of(@entry())
  @anchors = @anchors_for(hosts)
  if not @visit.outlasts_moves() { @choose(:entry, hosts) }
}

fn App.choose(edit self, visit: Visit, hosts: [HostId]) {
  @visit = visit
  @picked = hosts.map(host => @fleet.hosts[host].attempt())
}

fn App.anchors_for(self, hosts: [HostId]) -> List<Anchor> {
  hosts.map(host => Anchor {
    attempt: @fleet.hosts[host].attempt(),
    lines: if @entry().content is :unfinished(_) {
      @fleet.hosts[host].keys.size
    } else {
      @merge.lines_up_to(host, @entry().row)
    },
    kind: @entry().kind(),
  })
}

pub type Direction = forward | back

// The position after or before `current` among `count`, going round at the ends.
pub fn step_round(current: Int?, count: Size, direction: Direction) -> Size {
  require count > 0

  match direction {
    :forward => ((current else -1) + 1).floor_mod(count)
    :back => ((current else 0) - 1).floor_mod(count)
  }
}

// A position in `merge.groups`.
pub fn App.visited_group(self) -> Size? {
  if @visit != :group { return none }
  @merge.group_of(try @fleet.find((try @picked.first()).host))
}

// These are the hosts that aren't done, or the members of the visited host's group, or else the
// hosts of the entry at the cursor.
spec fn App.are_visited(self, hosts: [HostId]) -> Bool {
  if @visit is :nobody { return hosts.is_empty() }
  if @visit is :rest { return @merge.are_the_rest(hosts) }
  if @visit == :group
      and @picked.first() is some(first)
      and @fleet.hosts.find_where(host => host.name == first.host) is some(visited) {
    return any group in @merge.groups {
      hosts == group.members and any member in hosts { member == visited }
    }
  }

  entry = @merge.transcript.entries.get(@cursor) else return false
  if @visit is :waiting { return @merge.are_waiting_at(hosts, entry.row) }
  match entry.content {
    :line => merge.are_hosts_of_line(hosts, @merge.paths, entry.row)
    :turn(turn) => hosts == turn.hosts
    :unfinished(line) => hosts == line.hosts
  }
}

// The hosts that are now where the choice was made.
pub fn App.visited(self) -> List<HostId> {
  claim @are_visited(result) and fleet.is_ascending(result)

  if @visit is :nobody { return [] }
  if @visit is :rest { return @merge.rest() }
  if @visited_group() is some(group) { return @merge.groups[group].members }
  if @visit is :waiting { return @merge.hosts_waiting_at(@entry().row) }
  @merge.hosts_of(@entry())
}

pub fn App.chosen(self) -> List<HostId> {
  claim fleet.is_ascending(result)
  claim every host in result { @visited().has(host) and @may_choose(host) }
  claim every host in @visited() { result.has(host) or not @may_choose(host) }

  if @is_live() { return @visited() }
  picked = Set.of(@picked)
  @visited().filter(host => picked.has(@fleet.hosts[host].attempt()))
}

// How many hosts were chosen when the choice was made, less those that have started again or gone.
pub fn App.picked_count(self) -> Size { @picked.size }

spec fn App.may_choose(self, host: HostId) -> Bool {
  @is_live() or (host < @fleet.hosts.size and @picked.has(@fleet.hosts[host].attempt()))
}

spec fn App.are_names_of(self, names: [Text], hosts: [HostId]) -> Bool {
  names.size == hosts.size and every at, host in hosts {
    host < @fleet.hosts.size and names[at] == @fleet.hosts[host].name
  }
}

pub fn App.chosen_names(self) -> List<Text> {
  claim @are_names_of(result, @chosen())

  @names_of(@chosen())
}

fn App.names_of(self, hosts: [HostId]) -> List<Text> {
  claim @are_names_of(result, hosts)

  hosts.map(host => copy @fleet.hosts[host].name)
}

// The toggled names are all marked now, or none is if they all were before. No other mark changes.
spec fn are_toggled(marked: Set<Text>, before: Set<Text>, toggled: [Text]) -> Bool {
  every name: Text {
    marked.has(name)
      == if toggled.has(name) {
        not toggled.all(other => before.has(other))
      } else {
        before.has(name)
      }
  }
}

// Marks the chosen hosts, or unmarks them if they're all marked.
pub fn App.toggle_marks(edit self) {
  claim are_toggled(@marked, old @marked, (old self).chosen_names())

  @toggle_marks_of(@chosen())
}

pub fn App.toggle_marks_of(edit self, hosts: [HostId]) {
  claim are_toggled(@marked, old @marked, (old self).names_of(hosts))

  names = Set.of(@names_of(hosts))
  @marked = if @marked.has_all(names) { @marked.difference(names) } else { @marked.union(names) }
}

pub fn App.clear_marks(edit self) {
  claim @marked.is_empty()

  @marked = Set()
}

// The marked hosts, or else the chosen ones.
pub fn App.names_to_save(self) -> List<Text> {
  claim if @marked.is_empty() {
    result == @chosen_names()
  } else {
    is_permutation(result, @marked.keys())
  }

  claim every name in result { fleet.is_one_line(name) }

  // No host is tried twice.
  claim every later, name in result {
    every earlier in 0..later { result[earlier] != name }
  }

  if @marked.is_empty() { @chosen_names() } else { @marked.keys().sorted() }
}

// How many hosts aren't done, and have none of these names.
pub fn App.count_not_done_outside(self, names: [Text]) -> Size {
  claim result == range_list(0, @fleet.hosts.size).count(host => {
    not @merge.is_done[host] and not names.has(@fleet.hosts[host].name)
  })

  listed = Set.of(names)
  @merge.rest().count(host => not listed.has(@fleet.hosts[host].name))
}

// Chooses all the hosts of the entry at the cursor.
pub fn App.end_visit(edit self) {
  @visit = :entry
  if not @is_following() { @move_to(@cursor) }
}

// Visits the groups from the smallest up, each at the line that sets it apart.
pub fn App.visit_group(edit self, direction: Direction) {
  order = @merge.smallest_first()
  if order.is_empty() { return }
  current = order.find_where(group => @visited_group() == group)
  group = order[step_round(current, order.size, direction)]
  leader = @merge.groups[group].leader
  path = @merge.paths[leader]
  row = if @merge.departures[group] is some(line) { path[line] } else { last_row(path) }
  @move_to(@merge.transcript.entry_of[row])

  // The further a member has got, the surer it is to stay in the group.
  @choose(:group, @merge.groups[group].members.sorted_by(host => -@merge.paths[host].size))
}

// Chooses all the hosts that aren't done. Returns false if there's no rule to tell them by.
pub fn App.visit_rest(edit self) -> Bool {
  claim result == not @fleet.setup.done_rules.is_empty()
  claim result or identical(self, old self)
  claim identical(@fleet, old @fleet) and identical(@merge, old @merge)
  claim if @chosen() returns hosts { not result or @merge.are_the_rest(hosts) }

  // No host misses its second attempt, and none that's done gets one.
  claim if @names_to_save() returns names {
    if result and @marked.is_empty() {
      every at, host in @fleet.hosts { names.has(host.name) == not @merge.is_done[at] }
    }
  }

  if @fleet.setup.done_rules.is_empty() { return false }
  @choose(:rest, @merge.rest())
  prove @visited() == @merge.rest()
  prove every host in @merge.rest() { @may_choose(host) }
  true
}

// Visits the lines after which a host is behind or in the middle of a line, from the top down.
// Returns false if there aren't any.
pub fn App.visit_waiting(edit self, direction: Direction) -> Bool {
  waiting = @merge.hosts_where(host => @merge.is_waiting(host))
  places = waiting.map(host => @merge.transcript.entry_of[last_row(@merge.paths[host])]).sorted()
  from: Int? = if @visit is :waiting { @cursor } else { none }
  @move_to(next_place(places, from, direction) else return false)
  hosts = @merge.hosts_waiting_at(@entry().row)
  @anchors = @anchors_for(hosts)
  @choose(:waiting, hosts)
  true
}

// Moves to where hosts branch off or skip ahead, and chooses them. Returns false if none do.
pub fn App.visit_fork(edit self, direction: Direction) -> Bool {
  var places = List<Size>()
  for at, entry in @merge.transcript.entries {
    if entry.content is :turn(turn) and turn.kind != :rejoin { places.push(at) }
  }

  @move_to(next_place(places, @cursor, direction) else return false)
  @end_visit()
  true
}

// The nearest of these sorted places past `from`, going round at the ends.
fn next_place(places: [Size], from: Int?, direction: Direction) -> Size? {
  match direction {
    :forward => places.first_where(place => from is some(at) and place > at) else places.first()
    :back => places.last_where(place => from is some(at) and place < at) else places.last()
  }
}
