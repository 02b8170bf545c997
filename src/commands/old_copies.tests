// Which updates have been seen, across real saves and crashes.
import server/scenarios { power_loss, run_command, wait, write_file }
import ./scene { bridge, change, hold, review_list, run_during, sheet, text_of, with_ship }

test "an update is seen once it's saved, even unchanged, and not by being left alone"
    with scenarios {
  with_ship(() => {
    change(bridge, "10.0.0.1", "10.0.0.9")
    expect run_command("sync ship").exit_code == 0
    wait(1m)
    is_saved = each(true, false)
    if is_saved { write_file(sheet, text_of(sheet)) }
    expect run_command("sync ship").exit_code == 0

    change(sheet, "10.0.0.9", "10.0.0.8")
    expect run_command("sync ship").exit_code == if is_saved { 0 } else { 1 }
    expect text_of(bridge).contains("10.0.0.8") == is_saved
  })
}

test "an old copy undoes nothing, though a crash cut the update's pass short" with scenarios {
  with_ship(() => {
    open = text_of(sheet)
    change(bridge, "10.0.0.1", "10.0.0.9")
    _ = simulate(() => run_command("sync ship"))
    write_file(sheet, open.replace("Desmi", "Grundfos"))
    result = run_command("sync ship")
    expect text_of(bridge).contains("10.0.0.9")
    expect text_of(sheet).contains("10.0.0.9")
      or result.stdout.contains("without an update to radar")
  })
}

test "an old copy that's saved at any moment of a pass undoes nothing" with scenarios {
  set_time_limit(120s)
  with_ship(() => {
    open = text_of(sheet)
    change(bridge, "10.0.0.1", "10.0.0.9")
    _ = run_during("sync ship", () => write_file(sheet, open.replace("10.0.0.1", "10.0.0.8")))
    _ = run_command("sync ship")
    expect text_of(bridge).contains("10.0.0.9")
    expect text_of(sheet).contains("10.0.0.9") or text_of(review_list).contains("Clash")
  })
}

test "a moved line's details come back, though a crash cut the move's pass short" with scenarios {
  with_ship(() => {
    open = text_of(hold)
    change(sheet, "bridge", "hold")
    _ = simulate(() => run_command("sync ship"))
    expect run_command("sync ship").exit_code == 0
    write_file(hold, open)
    expect run_command("sync ship").exit_code == 1
    power_loss()
    expect run_command("settle ship table radar").exit_code == 0
    expect text_of(hold) == "{open}10.0.0.1        radar # May\n"
  })
}
