// DESK_KEY=… PUBLISHER_KEY=… may-run --listen HOST:PORT --data FOLDER --regions uk,us
//
// A UDP server that says whether a news item may be published. README.md has the protocol.
import cli
import net
import serving
import system
import tasks
import server/config
import server/saved_state
import server/saved_state_disk
import ./items { Name }
import ./replies
import ./requests
import ./signatures { Keyring }
import ./startup
import ./state { database }
import ./talk

data Options is cli.Cli {
  listen: net.Address,  // where to receive datagrams
  data: cli.File,       // the folder that holds the desk's instructions and the runs
  regions: Text,        // the regions' names, with commas between them
}

// **Only the desk instructs.** Nothing but a run is saved unless its datagram had the desk's
// signature. An index only repeats what's saved.
claim never uses saved_state.Database.change except [
  requests.save,
  requests.save_run,
  startup.index_more,
]

claim before requests.save(_) inside talk.handle_datagram {
  any Keyring.verify(_, _) returned some(signed) { signed.role is :desk }
}

// **No signature, no reply.** A datagram is only ever sent in reply to one that was signed.

claim never uses Udp except [
  Udp.listen,
  Udp.receive,
  Udp.receive_now,
  Udp.close,
  replies.Client.send,
]

claim before Udp.reply(_, _, _) inside talk.handle_datagram { Keyring.verify returned some(_) }

fn parse_regions(list: Str) -> List<Name> {
  list.split(',')
    .list()
    .map(word => Name.of(word) else fail config.invalid("--regions", "it isn't a list of names"))
}

fn serve_until_stopped(address: net.Address, settings: talk.Settings) {
  _serving = serving.begin()
  socket = net.listen_udp(address.host, address.port)
  Console.line("ready")
  was_told_to_stop = tasks.cancel_when(
    () => {
      // The warning takes a read of every ruling, which no request has to wait for.
      tasks.all(
        () => talk.serve(socket, settings),
        () => startup.warn_of_dropped_regions(settings.regions),
      )
      tasks.is_canceled()
    },
    () => { _ = Signal.wait_for_term() },
  )
  if not was_told_to_stop { fail config.exit_error(1, "the socket failed") }
}

// The exit code is 2 for a bad setting, 3 if the data is in use, 4 if it's damaged, and 1 for any
// other failure.
fn main() {
  // Even the name of an embargoed item may be news. The store's own files are private anyway, and
  // this covers any others.
  system.private_file_modes()
  options = cli.read<Options>("may-run")
  settings = talk.Settings {
    keyring: Keyring.from_settings(),
    regions: parse_regions(options.regions),
  }

  with saved_state.Store = saved_state_disk.open_in(database, options.data.path()) {
    database.upkeep().run(() => {
      startup.build_indexes()
      serve_until_stopped(options.listen, settings)
    })
  }
}
