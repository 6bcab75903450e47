// ferry: moves files through terminal connections that swallow, change or cut what they carry.
import cli
import io
import net
import system
import tasks
import server/listener
import ./folder { Folder }
import ./session

type Mebibytes = Int where 0 <= it <= 1 << 30
type Timeout = Duration where it > 0s

data Serve {
  listen: net.Address,      // where callers connect
  root: cli.File,           // the folder of files to serve
  quota: Mebibytes = 1024,  // how many MiB uploads may fill the folder to
  timeout: Timeout = 10s,   // how long to wait for each answer
}

type Command =
  | serve(Serve)  // serve callers

Command is cli.Cli

fn serve(options: Serve) {
  system.private_file_modes()
  folder = Folder { root: options.root.path(), quota: options.quota << 20 }
  io.make_folders(folder.root)
  address = options.listen
  has_listened = listener.serve(
    address.host,
    address.port,
    session.options,
    port => Console.line("listening on {address.line_with_port(port)}"),
    connection => session.run(edit connection, folder, options.timeout),
    session.send_goodbye,
  )
  if not has_listened { tasks.quit(1) }
}

// The exit code is 2 for a bad option, and 1 for any other failure.
fn main() {
  match cli.read<Command>("ferry") {
    :serve(options) => serve(options)
  }
}
