// Signs a reply and sends it. Nothing else sends a datagram.
import net
import tasks
import ./protocol { max_datagram_size }
import ./signatures { Keyring, Signed }

const reply_limit = 1s

// All that it takes to reply to one request.
pub data Client {
  socket: read net.Socket,
  address: net.Peer,
  keyring: read Keyring,
  signed: read Signed,
  tag: Str,
}

// Returns how many bytes of text a reply can have, beside its signature, tag, spaces and newline.
pub fn Client.room(self) -> Int {
  max_datagram_size - signatures.signature_size - @tag.size - 3
}

pub fn Client.send(self, text: Str) {
  claim before Udp.reply(_, _, bytes) {
    any Keyring.sign_reply(_, _, line) returned some(reply) {
      line == "{@tag} {text}\n" and bytes == reply.bytes
    }
  }

  tasks.uncanceled(reply_limit, () => {
    reply = @keyring.sign_reply(@signed, "{@tag} {text}\n") else return
    _ = Udp.reply(@socket, @address, reply)
  })
}
