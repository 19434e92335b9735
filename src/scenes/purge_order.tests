// Which items a purge takes, and in what order. It takes none within its grace period.
import file_details
import io
import server/scenarios { CommandResult, main_host, read_file, run_command, wait }
import ./scene { expect_refusal, metadata, on_disk, rows, throw_away, with_basket }
import ../sessions

test "nothing is purged within its own grace period, however much room is needed" with scenarios {
  with_basket([("short", "1"), ("usual", "2")], () => {
    short = throw_away("short --grace 1h -s pc1")
    _ = throw_away("usual -s pc1")
    expect run_command("end-session pc1").exit_code == 0
    wait(3599s)
    expect run_command("purge --all") == CommandResult { stdout: "freed 0 B\n" }
    expect_refusal("purge --free 1G", "short, since")
    wait(2s)
    expect rows(run_command("purge --all")) == ["purged /here/short"]
    expect_refusal("restore-item {short}", "/here/short is lost")
    expect on_disk(() => io.list_names("/basket/items/{short}")) == ["purged.json"]
    expect rows(run_command("list --history")) == ["purged /here/short", "kept /here/usual"]
    wait(167h - 10s)
    expect rows(run_command("purge --all")).is_empty()
    wait(20s)
    expect rows(run_command("purge --all")) == ["purged /here/usual"]
  })
}

test "the purger takes old, large items from ended sessions first, and stops at its goal"
    with scenarios {
  large = "x".repeat(64 << 10)
  with_basket([("live", large), ("small", "x"), ("old", large), ("new", large)], () => {
    _ = throw_away("live -s on --grace 0s")
    _ = throw_away("small old -s over --grace 0s")
    wait(1h)
    _ = throw_away("new -s over --grace 0s")
    expect run_command("end-session over").exit_code == 0
    wait(1h)
    expect rows(run_command("purge --until-available 1K")).is_empty()
    expect rows(run_command("purge --free 64K")) == ["purged /here/old"]
    main_host().edit_disk(disk => { disk.free_bytes = 0 })
    result = run_command("purge --until-available 65K")
    expect rows(result) == ["purged /here/new", "purged /here/small", "purged /here/live"]
    expect result.stdout.ends_with("freed 128.5 KiB\n") and result.exit_code == 0
  })
}

test "a session can be ended more than once" with scenarios {
  with_basket([], () => {
    for _ in 0..2 { expect run_command("end-session pc3-17") == CommandResult {} }
    expect on_disk(() => sessions.ended("/basket")).keys() == ["pc3-17"]
  })
}

test "the purger empties read-only folders, and follows no link" with scenarios {
  with_basket([("cache/a/b/file", "1"), ("safe/file", "2")], () => {
    on_disk(() => {
      file_details.make_symlink("/here/safe", "cache/a/link")
      file_details.chmod("cache/a/b", each(0o555, 0))
      file_details.chmod("cache/a", 0o555)
    })

    id = throw_away("cache --grace 0s")
    wait(1s)
    expect run_command("purge --all").stderr == ""
    expect metadata("/basket/items/{id}/doomed") is none
    expect read_file("safe/file") == "2"
  })
}
