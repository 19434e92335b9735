// The command line. The tests of each command are in scenes/.
import server/scenarios { CommandResult, run_command }
import ./scenes/scene { expect_refusal, promises, rows, tree, with_basket }

test "the basket has to be named, and to exist" with scenarios {
  scenarios.run(main, autostart: false, () => {
    expect_refusal("init", "name the basket", 2)
    expect_refusal("--basket here put a", "isn't a wastebasket")
    expect run_command("--basket here init").exit_code == 0
  })
}

test "the purger needs exactly one goal" with scenarios {
  with_basket([], () => {
    expect_refusal(each("purge", "purge --all --free 1M"), "give one of", 2)
    expect_refusal("purge --free lots", "a size", 2)
  })
}

test "commands that are refused or have nothing to do leave every file where it was"
    with scenarios {
  with_basket([("hw/essay", "draft\n"), ("hw/sums", "1 + 1\n")], () => {
    expect run_command("--basket basket init") == CommandResult {}
    put = run_command("--basket basket put basket hw/essay --session pc3 --grace 1h")
    expect put.exit_code == 1 and put.stderr.contains("part of the basket")
    expect promises(put).map(promise => promise.origin) == ["/here/hw/essay"]
    for (command, exit_code, stdout, why) in [
      ("end-session pc3", 0, "", ""),
      ("purge --free 1M --dry-run", 1, "would free 0 B\n", "short"),
      ("purge --all --free 1M", 2, "", "give one of"),
      ("list hw/sums --history", 0, "", ""),
      ("restore-item 0123456789abcdef", 1, "", "no item 0123456789abcdef"),
      ("restore hw --at yesterday", 2, "", "--at has to be a time"),
    ] {
      result = run_command("--basket basket {command}")
      expect result.exit_code == exit_code and result.stdout == stdout
      expect result.stderr.contains(why)
      expect rows(run_command("--basket basket list")) == ["kept /here/hw/essay"]
      expect tree("hw") == ["sums=1 + 1\n"]
    }
  })
}
