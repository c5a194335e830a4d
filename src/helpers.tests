import ./fleet { Fleet }
import ./masks { Choice }
import ./phrases { Key }

// Up to ten hosts, named h0, h1 and so on, that have written these outputs.
pub fn fleet_of(outputs: [Str]) -> Fleet {
  var fleet = Fleet(Choice.usual())
  fleet.set_hosts(List.filled_by(outputs.size, host => "h{host}"))
  for host, output in outputs { fleet.append(host, output) }
  fleet
}

// With so few different lines, generated hosts often agree. 0 is the blank line.
pub type Letter = Int where 0 <= it <= 3

pub fn keys_of(letters: [Letter]) -> List<Key> { letters.map(letter => Key(letter)) }
