// How the program starts. What it does once it's running is tested in scenes/.
import server/scenarios { run_command }
import ./scenes/lab { with_server }

test "without an address to listen on, it says why and exits with 2" with scenarios {
  arguments = each("", "--listen nonsense")
  scenarios.run(main, autostart: false, () => {
    ended = run_command(arguments)
    expect ended.exit_code == 2 and ended.stdout == ""
    expect ended.stderr.contains("--listen")
  })
}

test "if its port is taken, it says why and exits with 1" with scenarios {
  with_server(() => {
    ended = run_command("--listen 127.0.0.1:{scenarios.port}")
    expect ended.exit_code == 1 and ended.stdout == ""
    expect ended.stderr.contains("in use")
  })
}
