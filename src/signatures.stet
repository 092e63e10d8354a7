// Signs and checks datagrams. A sender's address proves nothing in UDP, so each datagram begins
// with an HMAC of its message. That shows who wrote it, and not who sent this copy or when.
import codec
import keys
import server/config

// A signature's size in hex.
pub const signature_size = 64

pub type Role = desk | publisher

pub type Keyring { desk: keys.Key, publisher: keys.Key }

// A message whose signature was good.
pub check Signed { pub role: Role, pub signature: [u8], pub message: [u8] }

// The runtime has already refused a key of under 16 bytes.
pub fn Keyring.from_settings() -> Keyring {
  desk = Keys.get_signing_key("DESK_KEY") else fail config.invalid("DESK_KEY", "it isn't set")
  publisher =
    Keys.get_signing_key("PUBLISHER_KEY") else fail config.invalid("PUBLISHER_KEY", "it isn't set")

  // Keys can't be read, so compare them by what they sign.
  :ok(sample) = Keys.sign(publisher, "sample")
    else fail config.invalid("PUBLISHER_KEY", "it can't be used to sign")
  if keys.verify(desk, "sample", sample) is not none {
    fail config.invalid("PUBLISHER_KEY", "it's the same as DESK_KEY")
  }

  Keyring { desk, publisher }
}

fn Keyring.key(self, role: Role) -> read keys.Key {
  match role {
    :desk => @desk
    :publisher => @publisher
  }
}

// Returns none unless the desk or a publisher signed the datagram.
pub fn Keyring.verify(self, datagram: [u8]) -> Signed? {
  // The whole message was checked, with the key of the role that it's given.
  claim if succeeds and result is some(signed) {
    any keys.verify(key, message, _) returned some(_) {
      message == signed.message
        and identical(key, if signed.role is :desk { @desk } else { @publisher })
    }
  }

  (signature, rest) = datagram.cut(' ')
  message = try rest
  code = try codec.from_hex(signature)
  for role in Role.all {
    if keys.verify(@key(role), message, code) is not none {
      return Signed { role, signature, message }
    }
  }

  none
}

// A reply's signature also covers the request's, so it can't be passed off as the reply to another.
// Nor can it be passed off as a request, since a signature is too long to be a tag.
pub fn Keyring.sign_reply(self, request: Signed, reply: Str) -> Text? {
  :ok(code) =
    Keys.sign(@key(request.role), concat([request.signature, " ", reply])) else return none
  "{codec.hex(code)} {reply}"
}
