// What becomes of typing and calls that arrive while the relay is busy.
import server/scenarios { CommandResult, run_command, wait }
import ./samples { mast }
import ./scenes { hang_up, start_at_terminal, type_lines, unit_listing, unit_with_delay, with_mast }

with scenarios

const confirmed = "Confirmed. The changes are kept.\n"
const too_early = "Not confirmed: it was sent before the latest change was reported\n"

test "a confirmation that's pasted along with its change is refused" {
  with_mast(() => {
    relay = start_at_terminal()
    type_lines(relay, "delete radio/uplink\nconfirm", too_early)
    hang_up(relay)
    expect relay.wait_for_exit(58s) is none
    expect relay.wait_for_exit(5s) == 3 and unit_listing() == mast
  })
}

test "a script can confirm its own change" {
  with_mast(() => {
    result = run_command("relay --state state good", input: "delete radio/uplink\nconfirm\n")
    expect result.exit_code == 0 and not unit_listing().contains("uplink")
  })
}

test "a new confirmation keeps the change after an early one" {
  with_mast(() => {
    relay = start_at_terminal()
    type_lines(relay, "delete dns\nshow\nconfirm", too_early)
    type_lines(relay, "confirm", confirmed)
    relay.close_input()
    expect relay.wait_for_exit(1s) == 1 and not unit_listing().contains("dns")
  })
}

test "another terminal can't confirm a change that hasn't been reported" {
  with_mast(() => {
    relay = start_at_terminal(unit_with_delay(300ms))
    type_lines(relay, "set hostname x", "On trial")
    relay.type_text("delete radio/uplink\n")
    wait(100ms)
    expect run_command("confirm --state state") == CommandResult { exit_code: 1, stdout: too_early }
    expect relay.wait_for_exit(70s) == 3 and unit_listing() == mast
  })
}

test "another terminal can confirm while the unit is only listing" {
  with_mast(() => {
    relay = start_at_terminal(unit_with_delay(500ms))
    type_lines(relay, "delete dns", "On trial")
    relay.type_text("show\n")
    wait(100ms)
    expect run_command("confirm --state state") == CommandResult { stdout: confirmed }
  })
}
