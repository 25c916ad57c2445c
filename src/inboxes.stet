// One task receives every datagram, and each download has a task of its own. An inbox passes
// acknowledgments from the one to the other, and holds the download's place in the quotas.
import addr
import lru { Lru }
import tasks
import ./tokens

const max_downloads = 256
const max_downloads_per_network = 16
const max_unread_numbers = 1 << 16
const max_remembered = 100_000

pub data Key { caller: addr.Endpoint, id: u64 }
pub data Mail { acknowledged: List<Size> = [], is_closed: Bool = false }

type Inbox { mail: Mail = Mail {}, has_begun: Bool = false, arrived: tasks.Notify }

pub shared port Inboxes = Registry { open, begin, remove, acknowledge, close, has_mail, take_mail }

pub type Registry {
  inboxes: Map<Key, Inbox> = Map(),

  // A late copy of a request could begin these downloads again, until its token expires.
  ended: Lru<Key, Bool> = Lru.new(max_entries: max_remembered, max_weight: 0),
}

pub fn Registry.new() -> Registry { Registry {} }

// The inbox is removed however the task that owns this ends.
pub unique type Lease { pub readonly key: Key, arrived: tasks.Notify } cleanup Inboxes.remove(key)

pub type Opening = opened(Lease) | repeated | full

// One IPv6 host can have a whole /64.
fn network(caller: addr.Endpoint) -> addr.Addr {
  match caller.address.unmapped() {
    :v4(address) => :v4(address)
    :v6(prefix, _) => :v6(prefix, 0)
  }
}

fn Registry.open(edit self, key: Key) -> Opening {
  if @inboxes.has(key) or @ended.get(key, Clock.monotonic()) is not none { return :repeated }
  neighbors = @inboxes.count((other, _) => network(other.caller) == network(key.caller))
  if @inboxes.size >= max_downloads or neighbors >= max_downloads_per_network { return :full }

  arrived = tasks.Notify.new()
  @inboxes[key] = Inbox { arrived }
  :opened(Lease { key, arrived })
}

// Until this is called, the request may be refused and then made again.
fn Registry.begin(edit self, key: Key) {
  if edit @inboxes.get(key) is some(inbox) { inbox.has_begun = true }
}

fn Registry.remove(edit self, key: Key) {
  if not (@inboxes.swap_remove(key)?.has_begun else false) { return }
  now = Clock.monotonic()
  @ended.remove_expired(now)
  _ = @ended.put(key, true, weight: 0, expires: now + tokens.max_age)
}

// A full inbox loses the acknowledgment, as the network might have.
fn Registry.acknowledge(edit self, key: Key, numbers: [Size]) {
  edit inbox = @inboxes.get(key) else return
  if inbox.mail.acknowledged.size < max_unread_numbers { inbox.mail.acknowledged.extend(numbers) }
  inbox.arrived.wake_all()
}

fn Registry.close(edit self, key: Key) {
  edit inbox = @inboxes.get(key) else return
  inbox.mail.is_closed = true
  inbox.arrived.wake_all()
}

fn Registry.has_mail(self, key: Key) -> Bool {
  @inboxes.get(key) is some(inbox) and inbox.mail != Mail {}
}

fn Registry.take_mail(edit self, key: Key) -> Mail? {
  edit inbox = try @inboxes.get(key)
  replace(edit inbox.mail, Mail {})
}

// Waits until there's mail, or for `limit`. Other tasks get a turn even if that's 0s.
pub fn Lease.next_mail(self, limit: Duration) -> Mail {
  if limit > 0s and not Inboxes.has_mail(@key) {
    _ = @arrived.wait_until(limit, () => Inboxes.has_mail(@key))
  } else {
    _ = tasks.sleep(0s)
  }

  Inboxes.take_mail(@key) else panic("an inbox lasts as long as its lease")
}
