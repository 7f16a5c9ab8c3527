// fog-broker --listen HOST:PORT
//
// Copies each event of a strategy game to the teams that can see it. README.md has the protocol.

import cli
import net
import tasks
import server/config
import server/listener
import ./broadcast
import ./channel
import ./follower
import ./host
import ./hub { Shared }
import ./inbox
import ./memory
import ./orders
import ./outbox
import ./player
import ./privacy  // so that a release proves it
import ./talk

// Notices reach a channel by no way but the one that's proved.
claim never uses hub.Hub.publish except [host.play]
claim never uses channel.Channel.publish except [hub.Hub.publish]

// Orders come only from players, and go only to hosts.
claim never uses hub.Hub.submit except [player.submit]
claim never uses inbox.Inbox.take_all except [orders.send_orders]
claim never uses orders.send_orders except [host.serve]

// These callers are proved to check that there's memory.
claim never uses hub.Hub.close except [broadcast.close_channel]
claim never uses hub.Hub.join except [follower.serve]

// Nobody is turned away for lack of memory until finished games and slow followers have given way,
// and those followers give way for nothing else.
claim never uses config.has_memory_for_growth except [memory.make_room, memory.try_to_reserve]
claim never uses outbox.Outbox.cut_off_furthest except [memory.make_room]

data Options is cli.Cli {
  listen: net.Address,  // where hosts, players and spectators connect
}

// The exit code is 2 for a bad option, and 1 for any other failure.
fn main() {
  Options { listen: address } = cli.read<Options>("fog-broker")
  with Shared = hub.new() {
    has_listened = listener.serve(
      address.host,
      address.port,
      talk.options,
      port => Console.line("listening on {address.line_with_port(port)}"),
      connection => talk.handle_connection(edit connection),
      talk.send_goodbye,
      background: hub.expire_games,
    )
    if not has_listened { tasks.quit(1) }
  }
}
