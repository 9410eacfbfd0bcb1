import server/scenarios { CommandResult, run_command, write_file }
import ./helpers { hotel }

fn with_hotel(scene: fn()) {
  scenarios.run(main, autostart: false, files: [("rates", hotel)], scene)
}

test "show lists each night's prices" with scenarios {
  with_hotel(() => {
    expect run_command("show rates 2027-07-08..2027-07-10") == CommandResult {
      stdout: """
        night           double          single  crew
        2027-07-08 thu  100.00          80.00   72.00 contract
        2027-07-09 fri  120.00 min 2    100.00  90.00 contract
        2027-07-10 sat  95.00 contract  75.00   67.50 contract

        """,
    }

    expect run_command("show rates 9999-12-31").stdout.ends_with("fri  -       -       -\n")
  })
}

test "a file that's missing or mistaken is reported" with scenarios {
  with_hotel(() => {
    expect run_command("show other 2027-07-08")
      == CommandResult { exit_code: 2, stderr: "ratepatch: other: no such file or folder\n" }
    write_file("other", "room a floor 1\n2027-07-08 100 min x\n")
    expect run_command("show other 2027-07-08") == CommandResult {
      exit_code: 2,
      stderr: "ratepatch: line 2: expected a number of nights after min\n",
    }
  })
}
