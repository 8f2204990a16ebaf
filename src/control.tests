import sim
import server/scenarios { CommandResult, run_command, wait }
import ./samples { mast, renamed }
import ./scenes {
  hang_up, start_relay, type_lines, unit_listing, unit_with_delay, was_logged, with_mast,
}

with scenarios

test "a technician who was cut off confirms from another terminal" {
  with_mast(() => {
    relay = start_relay()
    type_lines(relay, "set hostname mast-4", "On trial")
    hang_up(relay)
    wait(20s)

    expect run_command("status --state state").stdout == "The rollback starts in 40s.\n"
    expect run_command("confirm --state state")
      == CommandResult { stdout: "Confirmed. The changes are kept.\n" }
    expect relay.wait_for_exit(1s) == 0 and unit_listing() == renamed
  })
}

test "another terminal can start the rollback, and then can't confirm" {
  with_mast(() => {
    relay = start_relay("slow")
    type_lines(relay, "delete radio", "On trial")
    expect run_command("rollback --state state").exit_code == 0
    expect run_command("confirm --state state")
      == CommandResult { exit_code: 1, stdout: "Refused: the rollback has started.\n" }
    expect relay.wait_for_exit(30s) == 3 and unit_listing() == mast
  })
}

test "a confirmation fails without a relay, or without a trial" {
  with_mast(() => {
    alone = run_command("confirm --state state")
    expect alone.exit_code == 1 and alone.stderr.contains("no relay answered")

    type_lines(start_relay(), "status", "No change")
    expect run_command("confirm --state state")
      == CommandResult { exit_code: 1, stdout: "Not confirmed: no change is on trial\n" }
  })
}

test "when callers race each other and the deadline, the change stays only if one confirmed it" {
  with_mast(() => {
    relay = start_relay()
    type_lines(relay, "set hostname mast-4", "On trial")
    hang_up(relay)

    requests = ["confirm", "confirm", each("rollback", "status")]
    results = simulate(only: [], () => {
      wait(59s + 100ms * Sim.below(12))
      tasks.map(requests, request => run_command("{request} --state state"))
    })

    confirmations = results[..2].count(result => result.exit_code == 0)
    exit_code = relay.wait_for_exit(1m)
    if confirmations == 0 {
      expect exit_code == 3 and unit_listing() == mast
    } else {
      expect confirmations == 1 and exit_code == 0 and not was_logged("Rolling back")
      expect unit_listing() == renamed
    }
  })
}

test "a caller who connects in time has to confirm in time too" {
  with_mast(() => {
    relay = start_relay()
    type_lines(relay, "status", "No change")
    relay.type_text("set hostname mast-4\n")
    relay.close_input()
    wait(59.5s)
    caller = net.connect_at("state/socket")

    is_late = each(false, true)
    wait(if is_late { 600ms } else { 400ms })
    caller.add("confirm\n")
    reply = json.decode<Reply>(read_line(caller))
    if is_late {
      expect reply == Reply { is_done: false, message: "Not confirmed: the trial is over" }
      expect relay.wait_for_exit(5s) == 3 and unit_listing() == mast
    } else {
      expect reply.is_done and relay.wait_for_exit(5s) == 0
      expect unit_listing() == renamed
    }
  })
}

test "only the relay's own user is answered" {
  with_mast(() => {
    :ok(ours, theirs) = Sockets.pair() else panic("the fake has sockets")
    user = each(some(Process.user()), Process.user() + 1, none)
    Sockets.peer_credentials.answer_next(match user {
      some(id) => :known(sockets.Credentials { process: 7, user: id, group: Process.group() })
      none => :unknown
    })

    var requests = List<Request>()
    theirs.add("confirm\n")
    answer(ours, request => {
      requests.push(request)
      Reply { is_done: true, message: "kept" }
    })

    if user == Process.user() {
      expect requests == [:confirm] and read_line(theirs) == `{"is_done":true,"message":"kept"}`
    } else {
      expect requests.is_empty()
      expect read_line(theirs) fails _
    }
  })
}

test "a caller who sends no request confirms nothing, and doesn't stop the rollback" {
  with_mast(() => {
    relay = start_relay()
    type_lines(relay, "set hostname mast-4", "On trial")
    wait(59s)
    caller = net.connect_at("state/socket")
    caller.add(each("", "confirm", "yes\n"))
    expect relay.wait_for_exit(3s) == 3 and unit_listing() == mast
    expect read_line(caller) fails _
  })
}

test "a confirmation from another terminal doesn't overtake a signal to stop" {
  with_mast(() => {
    relay = start_relay("slow")
    relay.type_text("set hostname mast-4\n")
    wait(1s)

    // All of these arrive while the relay is busy with the unit.
    if each(false, true) { relay.signal(:hup) }
    relay.signal(:int)
    expect run_command("confirm --state state")
      == CommandResult { exit_code: 1, stdout: "Refused: the rollback has started.\n" }
    expect relay.wait_for_exit(10s) == 3 and unit_listing() == mast
  })
}

test "callers and Ctrl-C are told that a rollback is being typed, and don't disturb it" {
  with_mast(() => {
    relay = start_relay(unit_with_delay(200ms))
    type_lines(relay, "delete radio", "On trial")
    expect run_command("rollback --state state")
      == CommandResult { stdout: "The rollback is starting.\n" }

    wait(1s)
    expect was_logged("Typing 9 commands.") and unit_listing() != mast
    for request in ["status", "rollback"] {
      expect run_command("{request} --state state")
        == CommandResult { stdout: "The rollback has started.\n" }
    }

    relay.signal(:int)
    expect relay.wait_for_exit(5s) == 3 and unit_listing() == mast
    expect relay.stdout().contains("* The rollback has to finish first.\n")
  })
}
