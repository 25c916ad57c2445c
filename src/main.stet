// server --listen HOST:PORT --root FOLDER
//
// Sends the files in a folder over UDP, and finds the largest packet that each caller's path
// carries.
import cli
import io
import net
import serving
import tasks
import ./inboxes { Inboxes }
import ./serve { Server }
import ./tokens
import ./transfer

// This is Linux's IP_PMTUDISC_PROBE. It sets "don't fragment", without which any probe would get
// through in parts, and it ignores what ICMP has said about the path.
const never_fragment = 3

// The claims about file data are on `send_piece`, so nothing may reach the socket around them.
claim never uses Udp.reply except [
  transfer.Transfer.send_piece,
  transfer.Transfer.send,
  serve.Server.answer,
]

// Nothing is served until the socket has IP_PMTUDISC_PROBE, which <linux/in.h> defines as 3.
claim before Server.run(_) {
  last Datagrams.set_option(_, option, value) returned :done
    and option == :mtu_discover
    and value == :number(3)
}

data Options is cli.Cli {
  listen: net.Address,  // where callers send their requests
  root: cli.File,       // the folder of files to serve
}

fn main() -> u8 {
  Options { listen, root } = cli.read<Options>("server") catch e { return cli.report(e) }
  folder = io.Folder.open_to_read(root.path()) catch e { return io.report(2, "server: {e}") }
  _serving = serving.begin()
  socket = net.listen_udp(listen.host, listen.port) catch e { return io.report(1, "server: {e}") }
  if Datagrams.set_option(socket, :mtu_discover, :number(never_fragment)) is :failed(reason) {
    return io.report(1, "server: can't turn off fragmentation: {reason}")
  }

  is_ipv6 = "{listen.host}".has(':')
  server = Server { socket, is_ipv6, root: folder, issuer: tokens.Issuer.new() }
  Console.line("listening on {listen}")
  was_told_to_stop = tasks.cancel_when(
    () => {
      with Inboxes = inboxes.Registry.new() { server.run() }
      tasks.is_canceled()
    },
    () => { _ = Signal.wait_for_term() },
  )
  if was_told_to_stop { 0 } else { io.report(1, "server: the socket failed") }
}
