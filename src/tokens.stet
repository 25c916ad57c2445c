// A sender's address can be forged, and a download is far larger than its request. So the server
// first sends a token to that address, and only goes on if it comes back. It stores nothing
// meanwhile.
import addr
import keys
import /share/wire { Token }

// A token is good in the period that it was made in, and in the next.
const period = 10s
pub const max_age = period * 2

pub type Issuer { key: keys.Key, started: MonotonicTime }

pub fn Issuer.new() -> Issuer { Issuer { key: Keys.random(), started: Clock.monotonic() } }

fn Issuer.current_period(self) -> Int { (Clock.monotonic() - @started) / period }

fn statement(caller: addr.Endpoint, id: u64, period_number: Int) -> Text {
  "{caller} {id} {period_number}"
}

// Returns none if the task was interrupted.
pub fn Issuer.issue(self, caller: addr.Endpoint, id: u64) -> Token? {
  :ok(signature) = Keys.sign(@key, statement(caller, id, @current_period())) else return none
  signature
}

pub fn Issuer.accepts(self, caller: addr.Endpoint, id: u64, token: Token) -> Bool {
  current = @current_period()
  [current, current - 1].any(number => {
    keys.verify(@key, statement(caller, id, number), token) is not none
  })
}
