// Tries the built tracker on real sockets.
import exec
import net
import settings

fn ask(socket: net.Socket, request: Str) -> Text {
  if Udp.write(socket, request) is not :sent { panic("couldn't send {request}") }
  var reply = List<u8>()
  if Udp.receive(socket, edit reply, 65_536) is not :ok(_, _) { panic("no reply to {request}") }
  reply.utf8_lossy()
}

fn main() {
  program = Env.get("PROGRAM") else panic("PROGRAM isn't set")
  port = settings.port("PORT") else panic("PORT isn't set")
  command = exec.any_program(program, ["--listen", "127.0.0.1:{port}"])
  :started(server) = exec.start(command, exec.Start { output: :pipe, error: :inherit })
    else panic("the tracker didn't start")
  if Exec.stream(server, :output)?.next() is none { panic("the tracker didn't start") }

  :ok(socket) = Udp.connect("127.0.0.1", port) else panic("no socket")
  token = ask(socket, "0000000000000000 progress v1").trim().trim_prefix("token ")
  _ = ask(socket, "{token} announce v1 a r1 7001 1 500")
  if not ask(socket, "{token} announce v1 b r1 7002 1 500").contains("a 127.0.0.1:7001") {
    panic("b wasn't introduced to a")
  }

  if exec.stop(server, :term, 10s) is not :exited(0) { panic("the tracker didn't stop cleanly") }
}
