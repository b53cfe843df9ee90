// Starting and stopping the server, and its connections. The tests of what it does for radars and
// consoles are in scenes/, by topic.
import server/scenarios { checkpoint, kill, run_command, send_sigterm, start, wait, write_bytes }
import ./scenes/replies { header }
import ./scenes/server {
  ask, fly_east, hill_alone, poll, radar_file, send_datagram, stamp, usual_flags, with_server,
}

with scenarios

test "a --max-delay that's out of range is refused" {
  scenarios.run(main, autostart: false, files: [("radars.json", radar_file)], () => {
    outcome = run_command("{usual_flags} --max-delay {each("0s", "60001ms", "soon")}")
    expect outcome.exit_code == 2 and outcome.stderr.contains("--max-delay")
  })
}

test "a radar whose period is out of range is refused" {
  radars = hill_alone.replace("4", "61")
  scenarios.run(main, autostart: false, files: [("radars.json", radars)], () => {
    outcome = run_command(usual_flags)
    expect outcome.exit_code == 2 and outcome.stdout.is_empty()
    expect outcome.stderr.contains("must be 1 to 60 seconds")
  })
}

test "the server ends if the consoles' port is taken" {
  with_server(() => {
    outcome = run_command(usual_flags.replace("7000", "7002"))
    expect outcome.exit_code == 1 and outcome.stderr.contains("8090")
  })
}

test "a restart begins another exercise" {
  with_server(() => {
    fly_east(1)
    before = ask("tracks")
    kill()
    start([])
    expect header(ask("tracks", "b")).start != header(before).start
    expect poll("b").is_empty()
  })
}

test "a shutdown doesn't wait for an idle console" {
  with_server(() => {
    _ = ask("radars")
    since = checkpoint()
    send_sigterm()
    expect since.exit_codes() == [0] and checkpoint().at - since.at < 1000
  })
}

test "a bad line closes the connection" {
  with_server(() => {
    reply = write_bytes("a", "{each("launch", "", "rate2", "freeze now")}\nradars\n", 1s)
    expect reply.bytes() == "error unknown command\n" and reply.is_closed()
    expect ask("x".repeat(300), "b") == "error line too long\n"
  })
}

test "no bytes from a radar or a console disturb a track, except `new`" (
  datagram: List<u8>,
  line: List<u8>,
) {
  with_server(() => {
    fly_east(4)
    send_datagram(datagram)
    send_datagram(concat(["hill {stamp()} ", datagram]))
    received = write_bytes("stranger", concat([line, "\n"]), 100ms).bytes().utf8_lossy()
    answered = line.split('\n').list().first_items(received.count("end\n"))
    _ = ask("rate 1")  // If the line set a high rate, the silent aircraft would rightly coast.
    wait(2s)
    if answered.any(command => command.trim() == "new") {
      expect poll().is_empty()
    } else {
      expect poll().statuses().first() == "1 confirmed"
    }
  })
}

test "a console is disconnected after a minute of silence, and no sooner" {
  last_words = each("", "tracks\n", "tra")
  with_server(() => {
    silent_from = Clock.now()
    _ = write_bytes("silent", last_words, 100ms)
    _ = poll("busy")
    wait(silent_from + 59s - Clock.now())
    expect not write_bytes("silent", "", 100ms).is_closed()
    _ = poll("busy")

    wait(silent_from + 61s - Clock.now())
    goodbye = write_bytes("silent", "", 100ms)
    expect goodbye.is_closed() and goodbye.bytes().is_empty()
    fly_east(1)
    expect poll("busy").lines() == ["track 1 tentative 20000 0 - -"]
  })
}

test "a console's minute of silence is in real time" {
  with_server(() => {
    _ = ask(each("freeze", "rate 8", "rate 0.25"))
    wait(59s)
    expect not write_bytes("console", "", 100ms).is_closed()
    wait(2s)
    expect write_bytes("console", "", 100ms).is_closed()
  })
}
