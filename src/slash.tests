// A --to path that ends in a slash is for a folder.
import server/scenarios { CommandResult, run_command, write_file }
import ./scene { ids_with, metadata, throw_away, tree, with_basket }

test "Alice's essay stays out of Bob's folder, isn't named newdir, and reaches her own"
    with scenarios {
  with_basket([("home/hw/essay", "alice\n"), ("home/hw/sums", "sums\n")], () => {
    essay = throw_away("home/hw/essay")
    _ = throw_away("home")
    expect run_command("restore home --to alice").exit_code == 0

    write_file("home/hw/dog", "bob\n")
    result = run_command("restore home/hw")
    expect result.exit_code == 1 and result.stderr.contains("--to")
    expect ids_with(result, "left with its folder") == [essay] and tree("home/hw") == ["dog=bob\n"]

    expect run_command("restore home/hw/essay --to newdir/").exit_code == 1
    expect metadata("newdir") is none

    expect run_command("restore home/hw --to alice/hw/").exit_code == 0
    expect tree("alice/hw") == ["essay=alice\n", "sums=sums\n"]
  })
}
