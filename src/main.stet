// relay --listen HOST:PORT
//
// Relays live captions from stenographers to a broadcast encoder. README.md has the protocol.

// One loop serves every client, so a panic would take the captions off the air.
must only panic explicitly

import cli
import net
import serving
import sockets
import ./server

// This is longer than the 2 s that a closing connection waits for its peer.
const shutdown_timeout = 4s

data Options is cli.Cli {
  listen: net.Address,  // where writers, encoders and operators connect
}

// The exit code is 2 for a bad option, and 1 for any other failure.
fn main() {
  Options { listen: address } = cli.read<Options>("relay")
  _ = sockets.until_signal([:term, :int, :hup], shutdown_timeout, () => {
    // Without this, a log that nobody is reading would hold up the captions.
    _serving = serving.begin()
    listener = net.listen(address.host, address.port)
    port = LocalPort.of_conn(listener) else address.port.number()
    Console.line("listening on {address.line_with_port(port)}")
    server.serve(listener)
  })
}
