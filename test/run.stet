// Checks the built server on real sockets.
import exec
import io
import net
import settings

fn main() {
  program = Env.get("PROGRAM") else panic("PROGRAM isn't set")
  port = settings.port("PORT") else panic("PORT isn't set")
  io.save("radars.json", `{"radars": [{"name": "hill", "east": 0, "north": 0, "period": 1}]}`)
  address = "127.0.0.1:{port}"
  command =
    exec.any_program(program, ["--radars", "radars.json", "--plots", address, "--listen", address])
  :started(server) = exec.start(command, exec.Start { output: :pipe, error: :inherit })
    else panic("the server didn't start")
  if Exec.stream(server, :output)?.next() is none { panic("the server didn't start") }

  console = net.connect("127.0.0.1", port)
  console.add("radars\n".bytes)
  if not (console.next() else []).starts_with("radar hill") { panic("the radar isn't listed") }
  if exec.stop(server, :term, 10s) is not :exited(0) { panic("the server didn't stop cleanly") }
}
