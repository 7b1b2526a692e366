// What an Idempotency-Key header does. The store keeps each key in memory for a day, with its
// reply, and every class shares that memory.
import server/http { SignedIn }
import server/rules

// A whole week can be played in a day, and a party's allowance of bills, amendments, offers and
// invitations then comes to 265. README.md's rule for memory counts on this limit.
pub const keys_per_account = 300

// Ignores the header, for a move that leaves the same row however often it's made. A move that adds
// something needs its key, or a late retry would add it again after a ruling or a sitting.
pub fn without_key(caller: SignedIn<Text>) -> rules.Actor<Text> {
  rules.caller(caller).ignore_idempotency_key()
}
