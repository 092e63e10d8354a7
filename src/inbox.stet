// Datagrams that have been received, but not yet begun on. The desk's and the publishers' wait in
// separate lines, so that no crowd of publishers can get in the desk's way.
import net
import tasks
import ./signatures { Role }

// Each line holds about 50,000 short datagrams.
const max_bytes = 8 << 20
const overhead = 64  // bytes that a datagram takes beside its own

const mail_for_desk = tasks.Notify.new()
const mail_for_publishers = tasks.Notify.new()

pub data Datagram { sender: net.Peer, bytes: List<u8>, received: MonotonicTime }

pub shared port Inbox = Lines { add, next }

pub type Lines { desk: Line = Line {}, publishers: Line = Line {} }

type Line { datagrams: Deque<Datagram> = Deque(), bytes: Int = 0 }

pub fn Lines.new() -> Lines { Lines {} }

// A datagram that doesn't fit is lost, as it would be in the system's own buffer.
pub fn Lines.add(edit self, take datagram: Datagram) {
  role = line_for(datagram.bytes)
  edit line = if role is :desk { @desk } else { @publishers }
  if line.bytes + datagram.size() > max_bytes { return }
  line.bytes += datagram.size()
  line.datagrams.push_back(datagram)
  mail_for(role).wake_all()
}

pub fn Lines.next(edit self, role: Role) -> Datagram? {
  edit line = if role is :desk { @desk } else { @publishers }
  datagram = try line.datagrams.pop_front()
  line.bytes -= datagram.size()
  datagram
}

// Beginning on a request may take a millisecond. This lets other tasks run before each, or a crowd
// would all be begun on together, while the desk's datagrams went unread.
pub fn wait_for_next(role: Role) -> tasks.Next<Datagram> {
  _ = tasks.sleep(0s)
  mail_for(role).wait_for_item(() => Inbox.next(role))
}

// This goes by the word after the signature and the tag, since checking a signature would make the
// receiver wait. A datagram's line gives it no rights.
fn line_for(datagram: [u8]) -> Role {
  verb = datagram.words().get(2) else return :publisher
  if verb == "DESK" or verb == "RECALL" { :desk } else { :publisher }
}

fn Datagram.size(self) -> Int { @bytes.size + overhead }

fn mail_for(role: Role) -> tasks.Notify {
  if role is :desk { mail_for_desk } else { mail_for_publishers }
}
