// What the server's report and the client's verdict promise together. Neither program imports this.
import /share/wire { PacketSize }
import ./fetch/verdict { Sample }
import ./report { Report }

// A download is never ok if its own report names a limit below the target.
pub proof fn ok_hides_no_low_limit(named: Report, sample: Sample, target: PacketSize) {
  require sample.gist == named.gist()
  claim if sample.verdict(target) is :ok(_) {
    every entry in named.entries {
      if entry.finding is :limit(size, _) { size >= target }
    }
  }
}
