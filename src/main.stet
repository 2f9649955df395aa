// OPERATOR_TOKEN=… error-groups --listen HOST:PORT [--data DIR]
//
// A UDP server that gives each error message a lasting group number. README.md has the protocol.
import cli
import net
import serving
import system
import server/saved_state
import ./datagrams
import ./operator
import ./pins
import ./service
import ./state { database }
import ./taught

// `respond` is proved to check the token, and there's no other way to do what operators may.
claim never uses pins.Pins.add except [service.respond]
claim never uses taught.Taught.add except [service.respond]
claim never uses taught.Taught.remove except [service.respond]
claim never uses taught.Taught.page except [service.respond]

data Options is cli.Cli {
  listen: net.Address,  // where applications send their messages
  data: cli.File?,      // the folder that holds what has been learned (data by default)
}

fn main() {
  system.private_file_modes()  // Templates hold words from other people's logs.
  options = cli.read<Options>("error-groups")
  token = operator.read_token()
  folder: Path = options.data?.path() else "data"
  with saved_state.Store = database.open_in(folder) {
    database.upkeep().run(() => {
      state.refile_outdated_templates()
      _serving = serving.begin()
      socket = net.listen_udp(options.listen.host, options.listen.port)
      Console.line("listening on {options.listen}")
      datagrams.serve(socket, token)
    })
  }
}
