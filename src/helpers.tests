import ./fleet { Fleet }
import ./masks { Choice }

// Up to ten hosts, named h0, h1 and so on, that have written these outputs.
pub fn fleet_of(outputs: [Str]) -> Fleet {
  var fleet = Fleet(Choice.usual())
  fleet.set_hosts(List.filled_by(outputs.size, host => "h{host}"))
  for host, output in outputs { fleet.append(host, output) }
  fleet
}
