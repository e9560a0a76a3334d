// The commands `stress` and `examples`.
import server/scenarios { CommandResult, read_file, run_command, start_command }
import ../examples { Example }
import ../main { with_tool }

test "each listed example passes or fails as its summary says" with scenarios {
  with_tool(() => {
    listing = run_command("examples").stdout
    expect listing.lines().size == Example.all.size
    for line in listing.lines() {
      (name, _) = line.cut(' ')
      if line.contains("correct:") {
        expect run_command("stress -q {name} --rounds 2").exit_code == 0
      } else {
        expect run_command("stress -q {name}").exit_code == 1
      }
    }
  })
}

test "a pass says how much overlap it rests on" with scenarios {
  with_tool(() => {
    expect run_command("stress -q racy-set --threads 1 --calls 10 --rounds 3").stdout
      == "linearizable: 30 calls in 3 rounds, of which 0 overlapped another\n"
  })
}

test "a workload that's out of range is refused" with scenarios {
  options = each("--threads 0", "--threads 257", "--calls 0", "--rounds 0", "--calls 4000000000")
  with_tool(() => { expect run_command("stress queue {options}").exit_code == 2 })
}

test "a ring on one thread passes" with scenarios {
  with_tool(() => {
    expect run_command("stress ring -q --capacity 2 --threads 1 --calls 50 --rounds 2")
      == CommandResult {
        stdout: "linearizable: 100 calls in 2 rounds, of which 0 overlapped another\n",
      }
  })
}

test "--capacity is only for rings, and is at least 1" with scenarios {
  with_tool(() => {
    for example in ["queue", "hasty-queue", "set", "racy-register"] {
      result = run_command("stress {example} --capacity 4")
      expect result.exit_code == 2 and result.stderr.contains("--capacity is only for the ring")
    }

    for capacity in ["0", "-1", "9223372036854775808"] {
      expect run_command("stress ring --capacity {capacity}").exit_code == 2
    }

    expect run_command("stress ring --rounds 1 --capacity 9223372036854775807").exit_code == 0
  })
}

test "checking a saved round finds the same fault at the same line" with scenarios {
  with_tool(() => {
    stressed = run_command("stress hasty-queue --save round.txt")
    checked = run_command("check round.txt")
    expect stressed.exit_code == 1 and checked.exit_code == 1
    expect stressed.stdout.starts_with(checked.stdout.trim_end())
  })
}

test "a ring's saved round starts with its capacity, and has the same fault" with scenarios {
  example = each("overfull-ring", "hasty-ring")
  (option, capacity) = each(("", 4), (" --capacity 2", 2))
  with_tool(() => {
    stressed = run_command("stress {example} --save round.txt{option}")
    checked = run_command("check round.txt")
    expect read_file("round.txt")?.starts_with("queue capacity {capacity}\nt") == true
    expect stressed.exit_code == 1 and checked.exit_code == 1
    expect stressed.stdout.starts_with(checked.stdout.trim_end())
  })
}

test "a round that can't be saved is still reported" with scenarios {
  with_tool(() => {
    result = run_command("stress -q hasty-queue --save missing/round.txt")
    expect result.exit_code == 2 and result.stdout.starts_with("not linearizable")
  })
}

test "a round is saved even if nobody reads the output" with scenarios {
  with_tool(() => {
    process = start_command("stress hasty-queue --save round.txt")
    process.close_output()
    expect process.wait_for_exit(1m) == 141
    expect run_command("check round.txt").exit_code == 1
  })
}
