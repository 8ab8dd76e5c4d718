// These tests run the real main on a simulated machine, for its options and exit codes. The tests
// in answers/ have what it prints, by subject.
import tasks
import server/scenarios { CommandResult, run_command, start_command }
import ./samples { small_file, small_file_with_shifts }

// Those off IC 3 can't make the sample's last train, so good.json has it leave later.
fn with_tool(scene: fn()) {
  scenarios.run(main, autostart: false, () => {
    scenarios.write_file("good.json", small_file.replace("09:05", "09:35"))
    scenarios.write_file("shifts.json", small_file_with_shifts(""))
    scenarios.write_file("tight.json", small_file)
    scenarios.write_file("bad.json", small_file.replace("B2", "B1"))
    scene()
  })
}

test "a plan that serves everyone is printed with no warning" with scenarios {
  with_tool(() => {
    result = run_command("good.json")
    expect result.exit_code == 0 and result.stderr == ""
    expect result.stdout.contains("97 expected, 97 seated, 0 left waiting")
  })
}

test "a plan that lets someone down is printed, with a warning" with scenarios {
  with_tool(() => {
    result = run_command("tight.json")
    expect result.exit_code == 1 and result.stdout.starts_with("PLAN")
    expect result.stderr
      == "busplan: 0 travelers left waiting, and 10 too late for the last train\n"
  })
}

test "with no buses, everyone is left waiting, and that alone is a warning" with scenarios {
  with_tool(() => {
    scenarios.write_file("none.json", small_file.replace("12:00", "07:01"))
    result = run_command("none.json")
    expect result.exit_code == 1 and result.stdout.contains("0 seated, 97 left waiting")
    expect result.stderr
      == "busplan: 97 travelers left waiting, and 0 too late for the last train\n"
  })
}

test "parts that are printed by separate runs are of the same plan" with scenarios {
  with_tool(() => {
    parts = Part.all.map(part => run_command("shifts.json --only {part.name}").stdout)
    expect parts.join("\u{c}\n") == run_command("shifts.json").stdout

    usual_parts = Part.all.filter(part => part != :shifts)
    usual_pages = usual_parts.map(part => run_command("good.json --only {part.name}").stdout)
    expect usual_pages.join("\u{c}\n") == run_command("good.json").stdout
  })
}

test "the page of shifts is refused for a file that has none" with scenarios {
  with_tool(() => {
    expect run_command("good.json --only shifts") == CommandResult {
      exit_code: 2,
      stderr: "busplan: --only shifts needs a file that has shifts\n",
    }
  })
}

test "nothing is printed for a file that's missing or wrong" with scenarios {
  with_tool(() => {
    expect run_command("x")
      == CommandResult { exit_code: 2, stderr: "busplan: \"x\": no such file or folder\n" }
    expect run_command("bad.json")
      == CommandResult { exit_code: 2, stderr: "busplan: bus B1 is listed twice\n" }
    expect run_command("--help").stdout.contains("usage")
  })
}

test "a reader that goes away ends the tool with 141" with scenarios {
  with_tool(() => {
    process = start_command("good.json")
    process.close_output()
    expect process.wait_for_exit(1m) == 141
  })
}

test "a damaged file is refused or planned, with no panic or hang" (position: u16, new_byte: u8?) {
  var source = copy each(
    Text(small_file),
    small_file_with_shifts(`"max_spell": 60, "relief_at": ["Aal"]`),
  ).bytes
  index = Int(position) % source.size
  if new_byte is some(byte) { source[index] = byte } else { source.truncate(index) }
  _ = tasks.isolated(limits: tasks.Limits { cpu: :total(1s), memory: 1 << 28 }, () => {
    day = input.read_day(source.utf8_lossy()) catch _ { return 0 }
    print_out(plan_day(day), none).size
  })
}
