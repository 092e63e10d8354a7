// Gives each datagram from the inbox a task, which checks its signature and sees that it gets a
// reply in time. What a request does is in requests.stet.
import net
import tasks
import ./inbox { Datagram, Inbox }
import ./items { Name }
import ./protocol
import ./replies { Client }
import ./requests { reply_to }
import ./signatures { Keyring, Role }

// A request that takes longer gets RETRY. A shutdown waits for those that have begun.
const work_limit = 5s

pub data Settings { keyring: Keyring, regions: List<Name> }

// Serves until it's canceled or the socket fails. The desk and the publishers each have a pool of
// tasks, and datagrams are received however busy those are.
pub fn serve(socket: net.Socket, settings: Settings) {
  with Inbox = inbox.Lines.new() {
    tasks.cancel_when(
      () => inbox.receive_all(socket),
      () => {
        _ = tasks.map(Role.all, role => work_for(role, socket, settings))
      },
    )
  }
}

// Gives each datagram a task of its own.
fn work_for(role: Role, socket: net.Socket, settings: Settings) {
  tasks.workers<Datagram>(
    limits: tasks.request_limits,
    () => inbox.wait_for_next(role),
    datagram => tasks.uncanceled(work_limit, () => handle_datagram(socket, settings, datagram)),
  )
}

// A client that gets no reply sends its request again. A datagram that isn't signed gets none,
// since the address may be forged.
fn handle_datagram(socket: net.Socket, settings: Settings, datagram: Datagram) {
  // The request is the one that was signed, and it has the signer's role.
  claim before reply_to(role, request, _, _) {
    any Keyring.verify(_, bytes) returned some(signed) {
      bytes == datagram.bytes
        and signed.role == role
        and any protocol.cut_tag(message) returned some((_, rest)) {
          message == signed.message and rest == request
        }
    }
  }

  // However its work ends, a request with a good signature and tag is sent a reply.
  claim Client.send called or not protocol.cut_tag returned some(_)

  claim before Client.send(_, text) {
    text == "RETRY" or any reply_to(_, _, _, _) returned reply { reply == text }
  }

  signed = (settings.keyring.verify(datagram.bytes) catch e {
    return Log.line("can't check a signature: {e}")
  }) else return

  (tag, request) = protocol.cut_tag(signed.message) else return
  client = Client { socket, address: datagram.sender, keyring: settings.keyring, signed, tag }

  // Its time ran out in the inbox, and the work would only delay those behind it.
  if Clock.monotonic() - datagram.received >= work_limit { return client.send("RETRY") }

  // A request that's stuck in a sync can't notice that its time is up, so a second task does.
  (text, has_replied) = tasks.race(
    () => reply_unless_stopped(signed.role, request, settings.regions, client.room()),
    () => send_retry_at_deadline(client),
  )
  if not has_replied { client.send(text) }
}

// Returns false, and sends nothing, if it's canceled first.
fn send_retry_at_deadline(client: Client) -> Bool {
  if tasks.sleep(forever) is not :timed_out { return false }
  client.send("RETRY")
  true
}

// The runtime stops work that runs out of memory, meets a damaged row or panics, and logs why. That
// mustn't take with it the task that has to reply.
fn reply_unless_stopped(role: Role, request: Str, regions: [Name], room: Int) -> Text {
  tasks.isolated(() => reply_to(role, request, regions, room)) catch tasks.StopReport(_) { "RETRY" }
}
