// Receives datagrams and replies to each. An instruction is confirmed only once it's on disk, and
// an answer comes from the instructions that were on disk at one moment.
import error
import net
import tasks
import server/rules
import server/store
import ./clearance { Question }
import ./protocol { Refusal }
import ./signatures { Keyring, Role }
import ./state { Instruction, database }

const max_datagram_size = 65_507  // The most that UDP carries over IPv4.

data Datagram { sender: net.Peer, bytes: List<u8> }

// Gives each datagram a task of its own, until it's canceled or the socket fails.
pub fn serve(socket: net.Socket, keyring: Keyring) {
  tasks.workers<Datagram>(
    limits: tasks.request_limits,
    () => next_datagram(socket),
    datagram => handle_datagram(socket, keyring, datagram),
  )
}

fn next_datagram(socket: net.Socket) -> tasks.Next<Datagram> {
  var bytes = List<u8>()
  match Udp.receive(socket, edit bytes, max_datagram_size) {
    :ok(_, sender) => :ok(Datagram { sender, bytes })
    :refused | :timed_out => :not_yet
    :closed | :canceled | :malformed => :done
  }
}

// A client that gets no reply sends its request again. A stranger gets none, since the address may
// be forged.
fn handle_datagram(socket: net.Socket, keyring: Keyring, datagram: Datagram) {
  signed = (keyring.verify(datagram.bytes) catch e {
    return Log.line("can't check a signature: {e}")
  }) else return

  (tag, request) = protocol.cut_tag(signed.message) else return
  reply = keyring.sign_reply(signed, "{tag} {reply_to(signed.role, request)}\n") else return
  _ = Udp.reply(socket, datagram.sender, reply)
}

fn reply_to(role: Role, request: Str) -> Text {
  carry_out(role, request) catch e {
    match e {
      Refusal(refusal) => protocol.refusal_text(refusal)
      error.Error(failure) => {
        Log.line("a request failed: {failure}")
        "RETRY"
      }
    }
  }
}

fn carry_out(role: Role, request: Str) -> Text {
  match protocol.parse(request) {
    :ask(question) => protocol.answer_text(ask(question))
    :desk(instructions) => {
      if role is not :desk { fail Refusal { fault: :denied, line: 1 } }
      save(instructions)
      "SAVED"
    }
  }
}

fn ask(question: Question) -> clearance.Answer {
  store.read_state(database.state(), state => clearance.answer(state, question))
}

// Saves all of the instructions, or none of them.
fn save(instructions: [Instruction]) {
  database.change(rules.no_caller(), (state, _) => {
    for index, instruction in instructions {
      if not state.record(instruction) {
        fail Refusal { fault: :conflict, line: protocol.line_of_instruction(index) }
      }
    }
  })
}
