// A Unix socket in the state folder, by which a technician who was cut off can reach the relay from
// another terminal. A call is one line each way.
import error
import json { Json }
import net
import sockets
import streams
import tasks
import unix
import ./job

pub type Request = confirm | rollback | status

pub data Reply { is_done: Bool, message: Text }

Reply is Json

// The relay does nothing else while it reads or answers a call.
const call_time = 1s
const max_line_bytes = 1 << 16

fn socket_path(folder: Path) -> Path { "{folder}/socket" }

// Only the holder of the folder's lock may call this.
pub fn listen(folder: Path) -> net.Conn { net.listen_at(socket_path(folder)) }

// Passes the caller's request to `handle`, and sends back its reply. Another user, or a caller who
// sends no request, is hung up on.
pub fn answer(take caller: net.Conn, handle: fn(Request) -> Reply) {
  // Nothing is read, carried out or sent until the kernel has said that the caller is our own user.
  claim before serve(_, _) {
    last Sockets.peer_credentials returned :known(peer)
      and last Process.user returned user
      and peer.user == user
  }

  // `handle` may look at what has been typed at the relay's terminal.
  claim never uses Net except [serve, job.Stream.read]

  :known(peer) = Sockets.peer_credentials(caller) else return
  if peer.user == Process.user() { serve(caller, handle) }
}

fn serve(caller: net.Conn, handle: fn(Request) -> Reply) {
  line = tasks.uncanceled(call_time, () => read_line(caller)) catch error.Error(_) { return }
  reply = handle(Request.from_name(line) else return)

  // A caller who has gone can find the outcome in the log.
  _ = tasks.uncanceled(call_time, () => Net.write(caller, "{json.encode(reply)}\n"))
}

// This waits for as long as the relay is busy with the unit. To give up sooner would leave a
// request that might still be carried out.
pub fn ask(folder: Path, request: Request) -> Reply {
  relay = net.connect_at(socket_path(folder))
  relay.add("{request.name}\n")
  json.decode<Reply>(read_line(relay))
}

fn read_line(connection: net.Conn) -> Text {
  var lines = streams.LineReader.new_fail_fast(max_line_bytes)
  if not connection.next_line(edit lines) { fail error.other("the connection was closed") }
  lines.line().utf8_lossy()
}
