// A scene runs the server on a simulated network and clock. Those here are about starting and
// stopping it, and the rest are in scenes/, with a file for each subject.
import server/scenarios { checkpoint, run_command, send_sigterm, wait }
import ./samples { ready_atlas }
import ./scenes/example { type_example }
import ./scenes/players { begin, gather, hear, pass_to_the_end }

const listen_args: List<Str> = ["--listen", "127.0.0.1:8090"]

// Does what main does, but with the networks already listed. Listing them would be most of each
// run, and leave a simulation time for only a few.
pub fn with_server(move_time: Duration = 4m, scene: fn()) {
  scenarios.run(
    () => {
      serve(cli.read<Options>("drains"), ready_atlas)
      0
    },
    settings: listen_args + ["--move-time", "{move_time.seconds()}s"],
    scene,
  )
}

test "main serves a game from its start to its report" with scenarios {
  scenarios.run(main, settings: listen_args + ["--move-time", "30s"], () => {
    begin(["ann"])
    wait(31s)
    heard = pass_to_the_end(["ann"])
    expect heard.starts_with("ann (red) runs out of time.\n")
    expect heard.lines().count(line => line.contains(" -> ")) == 15
  })
}

test "the example in README.md runs as shown, with no waiting" with scenarios {
  scenarios.run(main, settings: listen_args, () => {
    heard = type_example()
    expect not heard.contains("\n! ")
    expect heard.contains("ann (red) stakes 10 that Abbey drains through Baker: ")
    expect heard.contains("Elder: clear water.") == heard.contains("Abbey ----> Baker")
  })
}

test "a bad or missing option exits with 2" with scenarios {
  listen = listen_args.join(" ")
  arguments = each("{listen} --move-time 999ms", "{listen} --move-time 301s", "--move-time 30s")
  scenarios.run(main, autostart: false, () => { expect run_command(arguments).exit_code == 2 })
}

test "a port that's in use exits with 1" with scenarios {
  scenarios.run(main, settings: listen_args, () => {
    expect run_command(listen_args.join(" ")).exit_code == 1
  })
}

test "a shutdown says goodbye, and doesn't wait for an idle player" with scenarios {
  scenarios.run(main, settings: listen_args, () => {
    gather(["ann"])
    since = checkpoint()
    send_sigterm()
    expect since.exit_codes() == [0]
    expect checkpoint().at - since.at < 1000
    expect hear("ann") == "The server is shutting down. Goodbye.\n"
  })
}
