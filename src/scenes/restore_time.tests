// Which pieces a rebuild brings back, for a chosen time or for none.
import server/scenarios { run_command, wait, write_file }
import ./scene { anns_homework, expect_refusal, rows, throw_away, tree, with_basket }

// Ann's folder goes in pieces, from 10:00 to 13:00. Then Bo has one of the same name.
fn throw_away_two_folders() {
  for path in ["hw/draft", "hw/art/sketch", "hw/essay", "hw"] {
    wait(1h)
    _ = throw_away(path)
  }

  write_file("hw/essay", "Bo's")
  wait(1h)
  _ = throw_away("hw/essay hw")
}

test "a folder is rebuilt from the pieces that it had at the chosen time" with scenarios {
  with_basket(anns_homework, () => {
    throw_away_two_folders()
    result = run_command("TZ=JST-9 restore hw --at '2027-03-01 19:30'")
    expect rows(result) == [
      "restored /here/hw/",
      "restored /here/hw/essay",
      "restored /here/hw/art/sketch",
      "not /here/hw/essay",
      "not /here/hw/",
    ]
    expect result.stdout.starts_with("/here/hw as of 2027-03-01T19:30:00.000+09:00\n")
    expect result.stdout.ends_with("left out: 1 thrown away before then, 2 not there yet\n")
    expect result.exit_code == 0
    expect tree("hw") == ["art/sketch=sketch", "essay=Ann's", "notes=notes"]

    expect run_command("restore hw --at 2027-03-01T13:30Z --to bo").exit_code == 0
    expect tree("bo") == ["essay=Bo's"]
  })
}

test "with no time, the last put is undone, and asking again brings nothing older" with scenarios {
  with_basket(anns_homework, () => {
    throw_away_two_folders()
    expect rows(run_command("restore hw/essay")) == ["restored /here/hw/essay"]
    expect rows(run_command("restore hw/essay --to again")) == ["already /here/hw/essay"]
    expect tree(".") == ["hw/essay=Bo's"]
  })
}

test "with no time, all that one put threw away comes back together" with scenarios {
  with_basket(anns_homework, () => {
    _ = throw_away("hw/draft")
    _ = throw_away("hw/essay hw/art hw/notes")
    expect run_command("restore hw").exit_code == 0
    expect tree("hw") == ["art/sketch=sketch", "essay=Ann's", "notes=notes"]
  })
}

test "a piece that was in the basket at the chosen time isn't brought back" with scenarios {
  with_basket([("k/a", "1")], () => {
    first = each("k/a", "k")
    for command in ["put {first}", "restore {first}", "put k/a"] {
      wait(1h)
      expect run_command(command).exit_code == 0
    }

    expect_refusal("restore k --at 2027-03-01T10:30Z", "at that time")
    expect tree("k").is_empty()
    expect run_command("restore k --at 2027-03-01T11:30Z").exit_code == 0
    expect tree("k") == ["a=1"]
  })
}

test "a time that's unclear, or after everything, restores nothing" with scenarios {
  with_basket(anns_homework, () => {
    _ = throw_away("hw")
    expect_refusal("restore hw --at noon", "has to be a time", 2)
    expect_refusal("TZ=CET-1CEST,M3.5.0,M10.5.0/3 restore hw --at 2026-10-25T02:30", "offset", 2)
    expect_refusal("restore hw --at 9999-12-31", "at that time")
    expect tree(".").is_empty()
  })
}
