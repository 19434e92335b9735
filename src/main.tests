// The command line. The tests of each command are in scenes/.
import server/scenarios { run_command }
import ./scenes/scene { expect_refusal, with_basket }

test "the basket has to be named, and to exist" with scenarios {
  scenarios.run(main, autostart: false, () => {
    expect_refusal("init", "name the basket", 2)
    expect_refusal("--basket here put a", "isn't a wastebasket")
    expect run_command("--basket here init").exit_code == 0
  })
}

test "the purger needs exactly one goal" with scenarios {
  with_basket([], () => {
    expect_refusal(each("purge", "purge --all --free 1M"), "give one of", 2)
    expect_refusal("purge --free lots", "a size", 2)
  })
}
