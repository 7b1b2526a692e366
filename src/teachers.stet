// A teacher is someone to whom the operator has given the key. Only this module can read it.
import addr
import error
import net
import settings { Secret }
import sha256

const min_key_length = 16

// `key` is none on a server that's only for its own machine, where anyone may teach.
pub type Gate { key: Secret? }

// `host` is where the server will listen.
pub fn Gate.from_settings(host: Str) -> Gate {
  // `settings.has` would take an empty key for none.
  if not Env.names().has("TEACHER_KEY") {
    if is_loopback(host) and not settings.has("HOSTS") { return Gate { key: none } }
    fail settings.invalid(
      "TEACHER_KEY",
      "it has to be set, unless the server listens on a loopback address and has no HOSTS",
    )
  }

  if settings.secret("TEACHER_KEY") is some(key) and key.expose().char_count() >= min_key_length {
    return Gate { key }
  }

  fail settings.invalid("TEACHER_KEY", "it has to be {min_key_length} characters or more")
}

// `net.is_loopback` doesn't know ::ffff:127.0.0.1.
fn is_loopback(host: Str) -> Bool {
  address = addr.parse(host) else return net.is_loopback(host)
  net.is_loopback("{address.unmapped()}")
}

// Permission to set up a chamber.
pub check Teacher {}

pub fn Gate.admit(self, sent: Str?) -> Teacher {
  claim if @key is none { succeeds }
  claim if @key is some(key) {
    succeeds == (sent is some(text) and text.bytes == key.expose().bytes)
  }

  key = @key else return Teacher {}
  if not (sent is some(text) and sha256.constant_time_eq(text, key.expose())) {
    fail error.forbidden("It takes the teachers' key to set up a chamber.", code: "not_a_teacher")
  }

  Teacher {}
}
