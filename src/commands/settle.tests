// The `settle` command, and its record in settled.txt.
import file_details
import io
import sim
import server/scenarios {
  becomes_true, check_concurrent, power_loss, read_file, remove_file, run_command, start_command,
  wait, write_file,
}
import ./scene {
  add_comment, all_files, bridge, change, hold, mast, output_of, record_file, recorded, review_list,
  run_during, sheet, text_of, with_clashes,
}

// The record has one line for each device whose line has the table's address, and no others.
fn expect_true_record() {
  lines = [
    (hold, "10.0.1.3", "kept table: pump (10.0.1.3, hold) over pump (10.0.2.3, hold)"),
    (bridge, "10.0.1.1", "kept table: radar (10.0.1.1, bridge) over radar (10.0.2.1, bridge)"),
  ]

  made = lines.filter(((path, address, _)) => text_of(path).contains(address))
  expect recorded().sorted() == made.map(line => copy line.2)
  expect text_of(review_list).count("Clash: both sides changed") == 2 - made.size
  expect text_of(bridge).contains("radar # May") and text_of(hold).contains("pump # June")
}

test "settle needs a side, and either names or --all" with scenarios {
  with_clashes(() => {
    add_comment(hold, "10.0.0.5 fan\n")
    before = all_files() + [text_of(review_list)]
    rest = each("", "--all", "radar", "shore radar", "shore --all", "decks", "table radar --all")
    expect output_of("settle ship {rest}".trim(), 2) == ""
    expect all_files() + [text_of(review_list)] == before and read_file(record_file) is none
  })
}

test "settle stops as sync does, and a list that only says why shows no clash" with scenarios {
  with_clashes(() => {
    write_file(mast, "\u{0}")
    expect output_of("settle ship table radar", 2) == output_of("sync ship", 2)
    remove_file(mast)
    if each(false, true) { remove_file(review_list) }
    expect output_of("settle ship table radar", 1).starts_with("Not settled: radar, as it has")
    expect read_file(record_file) is none
    expect output_of("settle ship table radar", 1).starts_with("Settled: radar")
  })
}

test "a refusal exits with 1, though nothing is left to review" with scenarios {
  with_clashes(() => {
    expect output_of("settle ship decks radar pump Horn", 1).ends_with("\n\nNothing to review.\n")
    expect output_of("settle ship decks --all", 0) == "Nothing to review.\n"
  })
}

test "nothing is settled while the record can't be written, and the list keeps its clashes"
    with scenarios {
  with_clashes(() => {
    (before, list) = (all_files(), text_of(review_list))
    var open: io.File? = none
    match each(0..3) {
      0 => io.make_folders(record_file)
      1 => open = io.open_to_write(record_file)
      else => {
        write_file(record_file, "")
        file_details.chmod(record_file, 0o444)
      }
    }

    expect output_of("settle ship table --all", 2, logs: "settled.txt") == list
    expect output_of("sync ship", 1) == list and all_files() == before
    _ = take open
    io.remove(record_file)
    expect output_of("settle ship table --all", 0).count("Settled:") == 2 and recorded().size == 2
  })
}

test "after a kill, a power cut or a failing disk, the record has just what was settled"
    with scenarios {
  set_time_limit(300s)
  with_clashes(() => {
    if each(false, true) { write_file(record_file, "") }
    result = simulate(() => run_command("settle ship table --all"))
    saved = each(List<Text>(), [bridge], [bridge, hold], [record_file], [bridge, hold, record_file])
    for path in saved {
      add_comment(path, if path == record_file { " \n" } else { "# Saved\n" })
    }

    expect run_command("sync ship").exit_code < 2
    power_loss()
    if saved.has(record_file) { change(record_file, " \n", "") }
    expect_true_record()
    expect recorded().size >= result.stdout.count("Settled:")
    expect all_files().sum(text => text.count("# Saved\n"))
      == saved.count(path => path != record_file)
  })
}

test "saves at any moment of settling are kept, and each settlement is made and recorded once"
    with scenarios {
  set_time_limit(120s)
  with_clashes(() => {
    (result, saves) = run_during(
      "settle ship table radar pump",
      () => for path in [bridge, hold] { add_comment(path, "# Saved\n") },
    )
    expect result.stdout.starts_with(
      "Settled: pump (10.0.1.3, hold)\nSettled: radar (10.0.1.1, bridge)\n\n"
    )
    expect_true_record()
    expect recorded().size == 2
    expect all_files().sum(text => text.count("# Saved\n")) == if saves is none { 0 } else { 2 }
  })
}

test "a torn update doesn't add a device whose settlement it failed to make" with scenarios {
  with_clashes(() => {
    write_file(hold, "# Hold\n")
    _ = output_of("sync ship", 1)
    _ = simulate(only: [:crash], () => run_command("settle ship table --all"))
    for path in [bridge, hold] { add_comment(path, "# Saved\n") }
    list = run_command("sync ship").stdout
    is_recorded = recorded().has("kept table: pump (10.0.1.3, hold) over nothing")
    expect text_of(hold).contains("pump") == is_recorded
    expect list.contains("Clash: pump") == not is_recorded
  })
}

test "settle works beside the watcher, which still keeps out sync and a second watcher"
    with scenarios {
  with_clashes(() => {
    process = start_command("watch ship")
    wait(2s)
    open = text_of(sheet)
    expect output_of("settle ship decks --all", 0).count("Settled:") == 2
    for command in ["sync ship", "watch ship"] { _ = output_of(command, 2, logs: "another copy") }
    wait(2s)
    expect process.stderr().ends_with("Nothing to review.\n")

    // The watcher knows what was written, though it didn't write it.
    write_file(sheet, open)
    expect becomes_true(2s, () => text_of(review_list).count("saved without an update") == 2)
    expect recorded().size == 2 and not process.stderr().contains("decks:")
  })
}

test "a list that's written while settle waits for its turn doesn't count" with scenarios {
  with_clashes(() => {
    seen = text_of(review_list)
    change(bridge, "10.0.2.1", "10.0.3.1")
    unseen = output_of("sync ship", 1)
    write_file(review_list, seen)

    turn = io.lock("ship/.twoshapes/", 0s)
    process = start_command("settle ship table radar")
    wait(1m)
    write_file(review_list, unseen)
    _ = take turn
    expect process.wait_for_exit(5s) == 1 and process.stdout().starts_with("Not settled: radar")
  })
}

test "a value that's saved at any moment of settling isn't overridden" with scenarios {
  set_time_limit(120s)
  with_clashes(() => {
    (_, save) = run_during("settle ship table radar", () => write_file(bridge, "10.0.3.1 radar\n"))
    if save is none { return }
    expect output_of("sync ship", 1).contains("radar (10.0.3.1, bridge)")
    expect text_of(sheet).contains("radar,10.0.1.1") and recorded().size <= 1
  })
}

test "the watcher, two settles and a technician can all act at once" with scenarios {
  set_time_limit(120s)
  with_clashes(() => {
    simulate(only: [], () => {
      watching = start_command("watch ship")
      first = start_command("settle ship table --all")
      second = start_command("settle ship table pump radar")
      wait(Duration.from_ms(Sim.below(500)))
      write_file(mast, "10.0.0.4 horn\n")
      for process in [first, second] { expect process.wait_for_exit(10m) is some(0 | 1) }
      expect (first.stdout() + second.stdout()).count("Settled:") == 2
      expect becomes_true(10m, () => text_of(sheet).contains("horn"))
      watching.signal(:term)
      expect watching.wait_for_exit(1m) == 143
    })

    expect output_of("sync ship", 0) == "Nothing to review.\n"
    expect_true_record()
  })
}

test "settle acts as if it ran before or after another command" with scenarios {
  set_time_limit(120s)
  with_clashes(() => {
    check_concurrent(
      "settle ship table radar",
      each("settle ship decks --all", "sync ship"),
      reads: ["sync ship"],
    )
  })
}
