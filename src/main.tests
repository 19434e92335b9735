// These tests run the real main on a simulated machine, whose working folder is /here.
import file_details
import server/scenarios { CommandResult, main_host, run_command }

// Runs a scene on a machine that has these files and an empty basket.
fn with_basket(files: [(Str, [u8])], scene: fn()) {
  scenarios.run(main, autostart: false, settings: ["WASTEBASKET=/basket"], files: files, () => {
    expect run_command("init") == CommandResult {}
    scene()
  })
}

fn mode_of(path: Path) -> Int? {
  main_host().run_function(() => file_details.metadata(path, false)?.mode catch e { panic("{e}") })
}

test "init makes a folder that everyone can add to, and can be repeated" with scenarios {
  with_basket([], () => {
    expect run_command("init") == CommandResult {}
    expect mode_of("/basket/items") == 0o1777
  })
}

test "the basket has to be named" with scenarios {
  scenarios.run(main, autostart: false, () => {
    expect run_command("init").exit_code == 2
    expect run_command("--basket here init").exit_code == 0
  })
}
