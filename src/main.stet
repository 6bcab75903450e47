// ferry: moves files through terminal connections that swallow, change or cut what they carry.
import cli
import io
import net
import settings
import system
import server/listener
import ./client { Dial, Redials }
import ./folder { Folder }
import ./lane { Unsafe }
import ./message { Name }
import ./quota { Ledger, Uploads }
import ./session

type Mebibytes = Int where 0 <= it <= 1 << 30
type Timeout = Duration where it > 0s

data Serve {
  listen: net.Address,      // where callers connect
  root: cli.File,           // the folder of files to serve
  quota: Mebibytes = 1024,  // uploads are refused past this many MiB in the folder
  timeout: Timeout = 10s,   // how long to wait for each answer
}

data Connect {
  server: settings.Peer,  // the server, or a gateway that leads to it
  avoid: List<Unsafe>,  // bytes never to send, even as a test, such as 1d,11-13
  timeout: Timeout = 90s,  // how long to wait for the server before giving up
  redial: Redials = 0,  // how many times in all to call again, if a call fails with files to move
}

data Get {
  into: cli.File,  // the folder to save them in
}

type Files = List<cli.File> where it.size > 0
type Names = List<Name> where it.size > 0

type Command =
  | serve(Serve)                     // serve callers
  | put(files: Files, Connect)       // send files to a server
  | get(names: Names, Connect, Get)  // fetch files from a server

Command is cli.Cli

fn serve(options: Serve) -> Bool {
  system.private_file_modes()
  folder = Folder { root: options.root.path(), quota: options.quota << 20 }
  io.make_folders(folder.root)
  folder.remove_drafts() catch e { Log.line("couldn't remove unfinished uploads: {e}") }
  address = options.listen
  with Uploads = Ledger() {
    listener.serve(
      address.host,
      address.port,
      session.options(folder),
      port => Console.line("listening on {address.line_with_port(port)}"),
      connection => session.run(edit connection, folder, options.timeout),
      session.send_goodbye,
    )
  }
}

fn dial(connect: Connect) -> Dial {
  // A byte is avoided if any --avoid names it, and only then.
  claim every byte: u8 {
    result.avoided.has(byte) == connect.avoid.any(given => given.has(byte))
  }

  var avoided = Unsafe()
  for given in connect.avoid { avoided.add_all(given) }

  Dial { server: connect.server, avoided, timeout: connect.timeout, redials: connect.redial }
}

// The exit code is 2 for a bad option, and 1 for any other failure.
fn main() -> u8 {
  has_succeeded = match cli.read<Command>("ferry") {
    :serve(options) => serve(options)
    :put(files, connect) => client.put(dial(connect), files.map(file => file.path()))
    :get(names, connect, get) => client.get(dial(connect), names, get.into.path())
  }

  if has_succeeded { 0 } else { 1 }
}
