// A teacher is someone to whom the operator has given the key. Only this module can read it.
import error
import settings { Secret }
import sha256

// `key` is none on a server that's only for its own machine, where anyone may teach.
pub type Gate { key: Secret? }

pub fn Gate.from_settings() -> Gate { Gate { key: settings.secret("TEACHER_KEY") } }

// Permission to set up a chamber.
pub check Teacher {}

pub fn Gate.admit(self, sent: Str?) -> Teacher {
  claim if @key is none { succeeds }
  claim if @key is some(key) {
    succeeds == (sent is some(text) and text.bytes == key.expose().bytes)
  }

  key = @key else return Teacher {}
  if not (sent is some(text) and sha256.constant_time_eq(text, key.expose())) {
    fail error.forbidden("It takes the teachers' key to set up a chamber.", code: "not_a_teacher")
  }

  Teacher {}
}
