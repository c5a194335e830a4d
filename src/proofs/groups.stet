// Lemmas about how many hosts agree with a leader.
part of groups

proof fn members_agree(streams: [[Key]], leaders: [HostId], group_of: [Int], index: Int) {
  require 0 <= index < leaders.size and every leader in leaders { leader < streams.size }
  require are_first_leaders(streams, leaders, group_of)
  claim group_of.count(group => group == index) <= agreeing(streams, streams[leaders[index]])
  claim index > 0
    or group_of.count(group => group == index) == agreeing(streams, streams[leaders[index]])
}
