// The whole program, while its disk and its machine fail.
import io
import server/scenarios { main_host, power_loss, run_command, set_disk_fault, wait, write_file }
import ./samples { mast, mast_named, renamed }
import ./scenes {
  expect_recovered, has_saved_trial, read_copy, run_script, start_relay, type_lines, unit_listing,
  with_mast,
}

with scenarios

const changes = "set hostname mast-4\ndelete radio/stage\n"

test "whatever fails, an unconfirmed change is undone by the relay or by the next run" {
  with_mast(() => {
    result = simulate(() => run_command("relay --state state --trial 5s good", input: changes))
    if result.stdout.contains("Rolled back") { expect unit_listing() == mast }

    expect run_command("recover --state state good").exit_code is 0 | 3
    expect unit_listing() == mast and not has_saved_trial()
  })
}

test "whatever fails, a change that was called confirmed is never undone" {
  with_mast(() => {
    result = simulate(
      () => run_command("relay --state state good", input: "set hostname mast-4\nconfirm\n")
    )
    kept = unit_listing()

    expect run_command("recover --state state good").exit_code is 0 | 3
    if result.stdout.contains("Confirmed") { expect unit_listing() == kept }
  })
}

test "a trial outlasts a power cut" {
  with_mast(() => {
    type_lines(start_relay(), changes, "section radio/stage")
    power_loss()
    expect unit_listing() != mast
    expect_recovered()
  })
}

test "nothing is forwarded while the disk can't save, and the relay works again once it can" {
  with_mast(() => {
    relay = start_relay("counting")
    type_lines(relay, "status", "No change")

    set_disk_fault(each(:full, :error))
    type_lines(relay, "delete radio", "Not forwarded")

    set_disk_fault(:ok)
    type_lines(relay, "delete radio", "this is change 1")
  })
}

test "a state folder that hangs stops a confirmation, but not the rollback" {
  with_mast(() => {
    relay = start_relay()
    type_lines(relay, "delete radio", "On trial")
    set_disk_fault(:stalled("state"))
    relay.type_text("confirm\n")

    expect relay.wait_for_exit(5m) == 3 and unit_listing() == mast
    expect relay.stdout().contains("Not confirmed")
  })
}

test "a trial is still on disk after a confirmation that the disk failed" {
  with_mast(() => {
    relay = start_relay()
    type_lines(relay, "delete radio", "On trial")
    wait(1s)

    // The file is removed, and then the sync of its folder fails.
    main_host().edit_disk(disk => { disk.failing_syncs = 1 })
    type_lines(relay, "confirm", "Not confirmed")
    expect has_saved_trial()

    power_loss()
    expect_recovered()
  })
}

test "a damaged record stops the relay, and is left for a person to look at" {
  with_mast(() => {
    expect run_command("relay --state state good").exit_code == 0
    write_file("state/trial.json", "?")
    result = run_command("relay --state state good", input: changes)
    expect result.exit_code == 1 and result.stderr.contains("is damaged")
    expect unit_listing() == mast and has_saved_trial()
  })
}

type Hostname = Int where 3 <= it <= 5
type Kept = mine | before | undone
type Step = rename(Hostname) | save | load(Kept) | confirm | call_confirm | pause | crash
type Steps = List<Step> where it.size <= 12

// What the unit should have now and after a rollback, and how long the trial has been running.
data Expected {
  current: Hostname = 3,
  confirmed: Hostname = 3,
  waited: Duration = 0s,
  copies: Map<Kept, Hostname> = Map(),
}

fn Expected.change(edit self, number: Hostname) {
  if number != @current { @waited = 0s }
  @current = number
}

fn Expected.confirm(edit self) {
  if @current != @confirmed { @copies[:before] = @confirmed }
  @confirmed = @current
}

fn Expected.roll_back(edit self) {
  if @current != @confirmed { @copies[:undone] = @current }
  @current = @confirmed
}

fn mast_numbered(number: Hostname) -> Text { mast_named("mast-{number}") }

test "any session agrees with a plain model" (steps: Steps) {
  with_mast(() => {
    var relay = start_relay(), expected = Expected {}
    for step in steps + [:pause, :pause, :pause] {
      match step {
        :rename(number) => {
          relay.type_text("set hostname mast-{number}\n")
          expected.change(number)
        }
        :save => {
          relay.type_text("save mine\n")
          if not expected.copies.has(:mine) { expected.copies[:mine] = expected.current }
        }
        :load(kept) => {
          relay.type_text("load {kept.name}\n")
          if expected.copies.get(kept) is some(number) { expected.change(number) }
        }
        :confirm => {
          relay.type_text("confirm\n")
          expected.confirm()
        }
        :call_confirm => {
          is_accepted = run_command("confirm --state state").exit_code == 0
          expect is_accepted == (expected.current != expected.confirmed)
          expected.confirm()
        }
        :pause => {
          wait(21s)
          expected.waited += 21s
          if expected.waited > 1m and expected.current != expected.confirmed {
            expect relay.wait_for_exit(1s) == 3
            relay = start_relay()
            expected.roll_back()
          }
        }
        :crash => {
          power_loss()
          exit_code = run_command("recover --state state good").exit_code
          expect exit_code == if expected.current == expected.confirmed { 0 } else { 3 }
          relay = start_relay()
          expected.roll_back()
        }
      }

      wait(500ms)
      expect unit_listing() == mast_numbered(expected.current)
      expect has_saved_trial() == (expected.current != expected.confirmed)
      for kept in Kept.all {
        expect read_copy(kept.name)
          == expected.copies.get(kept).map(number => mast_numbered(number))
      }
    }
  })
}

test "a line that wasn't forwarded leaves no trial for a later run" {
  with_mast(() => {
    relay = start_relay()
    type_lines(relay, "status", "No change")

    // The record gets its name, and then the sync of its folder fails.
    set_disk_fault(:error_after(1))
    type_lines(relay, "delete radio", "Not forwarded")
    set_disk_fault(:ok)
    relay.close_input()
    expect relay.wait_for_exit(1s) == 1

    _ = run_command("unit mast.cfg", input: "set hostname mast-4\n")
    expect run_command("recover --state state good").exit_code == 0
    expect unit_listing() == renamed
  })
}

test "a rollback that fails leaves its original on disk, even after a failed confirmation" {
  with_mast(() => {
    relay = start_relay("stubborn")
    type_lines(relay, "delete dns", "On trial")
    wait(1s)

    // The file is removed, and then both that removal's sync and the new save fail.
    main_host().edit_disk(disk => { disk.failing_syncs = 2 })
    type_lines(relay, "confirm", "Not confirmed")
    expect relay.wait_for_exit(2m) == 4 and relay.stdout().contains("The original is still saved")
    expect_recovered()
  })
}

test "a log that can't be written stops neither a change nor its rollback" {
  with_mast(() => {
    write_file("state/log/inner", "in the way")
    result = run_script("delete dns\nrollback")
    expect result.stdout.contains("* The opposite of `delete dns` is:\n")

    reasons =
      result.stdout.lines().filter_map(line => line.strip_prefix("* The log couldn't be written: "))
    expect reasons.size == 4 and reasons.all(reason => reason == `"state/log": it's a folder`)
    expect result.exit_code == 3 and unit_listing() == mast and not has_saved_trial()
  })
}

test "a wrong command line makes no state folder, and changes nothing" {
  with_mast(() => {
    (options, complaint) =
      each(("--state state --trial 0s", "--trial must be more than 0s"), ("", "--state is needed"))
    result = run_command("relay {options} good", input: "delete dns\n")
    expect result.exit_code == 2 and result.stderr.contains(complaint)
    expect not io.exists("state") and unit_listing() == mast
  })
}
