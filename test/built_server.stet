// What the scripts beside this file share. It has no main, so it isn't run as one itself.
import exec
import net
import settings

// Starts the built server and waits until it listens. Dropping the child kills it.
pub fn start() -> (exec.Child, net.Port) {
  program = Env.get("PROGRAM") else panic("PROGRAM isn't set")
  port = settings.port("PORT") else panic("PORT isn't set")
  command = exec.any_program(program, ["--listen", "127.0.0.1:{port}"])
  :started(child) = exec.start(command, exec.Start { output: :pipe, error: :inherit })
    else panic("the server didn't start")
  if Exec.stream(child, :output)?.next() is none { panic("the server didn't start") }
  (child, port)
}
