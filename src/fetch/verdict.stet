// What one download of a sweep shows about its flow.
import /share/wire { Gist, PacketSize }
import ./flows { SourcePort }

// What one download gave. It has no gist if the whole file or the report didn't arrive.
pub data Sample { port: SourcePort, gist: Gist? }

pub type Verdict =
  | failed
  | unsettled
  | low(limit: PacketSize)
  | fell(limit: PacketSize)
  | lossy(limit: PacketSize)
  | rose(limit: PacketSize)
  | ok(limit: PacketSize)

// Its own report shows a complete download that reached the target, with nothing wrong.
pub spec fn Sample.shows_ok(self, target: PacketSize?) -> Bool {
  @gist is some(gist)
    and gist.is_complete
    and not (gist.is_minimum_dropped or gist.has_fall or gist.has_warning)
    and gist.limit is some(limit)
    and limit >= (target else 0)
    and (gist.lowest_limit else limit) >= (target else 0)
}

// With no target, no limit is low.
pub fn Sample.verdict(self, target: PacketSize?) -> Verdict {
  claim (result is :ok(_)) == @shows_ok(target)
  claim if result.limit() is some(limit) { @gist?.limit == limit }

  gist = @gist else return :failed
  if not gist.is_complete or gist.is_minimum_dropped { return :failed }
  limit = gist.limit else return :unsettled
  if target is some(size) and limit < size { return :low(limit) }
  if gist.has_fall { return :fell(limit) }
  if gist.has_warning { return :lossy(limit) }
  if target is some(size) and gist.lowest_limit is some(lowest) and lowest < size {
    return :rose(limit)
  }

  :ok(limit)
}

pub fn Verdict.limit(self) -> PacketSize? {
  match self {
    :failed | :unsettled => none
    :low(limit) | :fell(limit) | :lossy(limit) | :rose(limit) | :ok(limit) => limit
  }
}

pub fn Verdict.describe(self) -> Text {
  match self {
    :failed => "failed"
    :unsettled => "unsettled"
    :low(limit) => "low, limit {limit}"
    :fell(limit) => "fell, limit {limit}"
    :lossy(limit) => "lossy, limit {limit}"
    :rose(limit) => "rose, limit {limit}"
    :ok(limit) => "ok, limit {limit}"
  }
}
