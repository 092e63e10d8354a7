// Receives datagrams, and holds them until they're begun on. The desk's and the publishers' wait in
// separate lines, so that no crowd of publishers can get in the desk's way.
import net
import tasks
import ./protocol { max_datagram_size }
import ./signatures { Role }

// Each line holds about 50,000 short datagrams.
const max_bytes = 8 << 20
const overhead = 64  // bytes that a datagram takes beside its own

const max_burst = 1_000  // datagrams that are received without a pause

const mail_for_desk = tasks.Notify.new()
const mail_for_publishers = tasks.Notify.new()

pub data Datagram { sender: net.Peer, bytes: List<u8>, received: MonotonicTime }

pub shared port Inbox = Lines { add, next }

pub type Lines { desk: Line = Line {}, publishers: Line = Line {} }

type Line { datagrams: Deque<Datagram> = Deque(), bytes: Int = 0 }

pub fn Lines.new() -> Lines { Lines {} }

// A datagram that doesn't fit is lost, as it would be in the system's own buffer.
pub fn Lines.add(edit self, take datagram: Datagram) {
  role = line_for(datagram.bytes)
  edit line = if role is :desk { @desk } else { @publishers }
  if line.bytes + datagram.size() > max_bytes { return }
  line.bytes += datagram.size()
  line.datagrams.push_back(datagram)
  mail_for(role).wake_all()
}

pub fn Lines.next(edit self, role: Role) -> Datagram? {
  edit line = if role is :desk { @desk } else { @publishers }
  datagram = try line.datagrams.pop_front()
  line.bytes -= datagram.size()
  datagram
}

// Returns once it's canceled or the socket fails.
pub fn receive_all(socket: net.Socket) {
  var bytes = List<u8>()
  loop {
    match Udp.receive(socket, edit bytes, max_datagram_size) {
      :ok(_, sender) => post(sender, edit bytes)
      :refused | :timed_out => {}
      :closed | :canceled | :malformed => return
    }

    // Other work may run at each wait, and the system's buffer would overflow meanwhile.
    for _ in 0..max_burst {
      :ok(_, sender) = Udp.receive_now(socket, edit bytes, max_datagram_size) else break
      post(sender, edit bytes)
    }
  }
}

fn post(sender: net.Peer, edit bytes: List<u8>) {
  Inbox.add(Datagram { sender, bytes, received: Clock.monotonic() })
  bytes.clear()
}

// Beginning on a request may take a millisecond. This lets other tasks run before each, or a crowd
// would all be begun on together, while the desk's datagrams went unread.
pub fn wait_for_next(role: Role) -> tasks.Next<Datagram> {
  _ = tasks.sleep(0s)
  mail_for(role).wait_for_item(() => Inbox.next(role))
}

// This goes by the word after the signature and the tag, since checking a signature would make the
// receiver wait. A datagram's line gives it no rights.
fn line_for(datagram: [u8]) -> Role {
  verb = datagram.words().get(2) else return :publisher
  if verb == "DESK" or verb == "RECALL" { :desk } else { :publisher }
}

fn Datagram.size(self) -> Int { @bytes.size + overhead }

fn mail_for(role: Role) -> tasks.Notify {
  if role is :desk { mail_for_desk } else { mail_for_publishers }
}
