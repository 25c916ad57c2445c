// The client's command line.
import addr
import cli
import settings
import /share/wire { PacketSize, Request, Sizes }
import ./flows { FlowCount, SourcePort }

// Downloads a file, and reports the largest packet that got through.
pub data Options {
  name: Text,                  // the file, in the server's folder
  server: settings.Peer,       // where the server listens
  out: cli.File?,              // where to save the file, which is otherwise thrown away
  minimum: PacketSize = 1200,  // the UDP payload that file data may always travel in
  maximum: PacketSize = 8972,  // the largest UDP payload to try
  source_port: SourcePort?,    // the local port to download from, or a sweep's first
  flow_count: FlowCount?,      // sweep: download this many times, each from a different port
  expected: PacketSize?,       // sweep: the limit that every flow should reach
}

Options is cli.Cli {
  name as "NAME",
  source_port as "--source-port P",
  flow_count as "--flows N",
  expected as "--expect SIZE"
}

pub fn Options.is_sweep(self) -> Bool { @flow_count is not none or @expected is not none }

pub fn Options.mistake(self) -> LogLine? {
  if @minimum > @maximum { return "--minimum is over --maximum" }
  if @name.size > wire.max_name_size { return "NAME is too long" }
  if @expected is some(size) and not (@minimum <= size <= @maximum) {
    return "--expect has to be from --minimum to --maximum"
  }

  if (@is_sweep() or @source_port is not none) and addr.parse(@server.host) is none {
    return "give --server a numeric IPv4 or IPv6 address to use --source-port, --flows or --expect"
  }

  count = @flow_count else 1
  if @source_port is some(first) and first + count - 1 > flows.highest_port {
    return "the flows' ports would pass 65535"
  }

  if count > 1 and @out is not none { "--out needs a single flow" } else { none }
}

// It has no token yet, and no starting size.
pub fn Options.request(self) -> Request {
  token = List.filled(wire.token_size, u8(0))
  Request { token, sizes: Sizes { minimum: @minimum, maximum: @maximum }, name: @name }
}
