// A *scene* runs the real main on a simulated network, disk and clock. Those here start and stop
// it, and the rest are in scenes/, by subject.
import server/scenarios { checkpoint, send_sigterm }
import ./clients { office, saved, valid }

with scenarios, clients.Tap = clients.Recording {}, clients.Counts = clients.CountsByName {}

pub fn with_server(scene: fn()) {
  scenarios.run(
    main,
    settings: ["PASS_SECRET={clients.secret}", "--listen", "127.0.0.1:8090"],
    scene,
  )
}

test "the server doesn't start with a short secret" {
  scenarios.run(main, autostart: false, settings: ["PASS_SECRET=short"], () => {
    expect scenarios.start_command("--listen 127.0.0.1:8090").wait_for_exit(1s) == 2
  })
}

test "the server stops promptly when it's told to" {
  with_server(() => {
    expect office().set(0, [(7, valid)]) == saved(1)
    since = checkpoint()
    send_sigterm()
    expect since.exit_codes() == [0] and checkpoint().at - since.at < 1000
  })
}
