// Rebuilding when a folder has gone, and has to be made again.
import io
import server/scenarios { run_command, wait }
import ./scene { ids_with, on_disk, rows, throw_away, tree, with_basket }

const homework: [(Str, [u8])] = [("hw/essay", "1"), ("hw/art/cat", "2"), ("hw/notes", "3")]

fn purge(folder: Str) {
  _ = throw_away("{folder} --grace 0s")
  wait(1s)
  expect run_command("purge --all").exit_code == 0
}

test "a purged folder's pieces stay out of the next folder of that name" with scenarios {
  with_basket(homework, () => {
    essay = throw_away("hw/essay")
    purge("hw")
    on_disk(() => io.make_folders("hw"))
    result = run_command("restore hw --at 2027-03-01")
    expect tree("hw").is_empty() and rows(run_command("list")) == ["kept /here/hw/essay"]
    expect rows(result) == ["purged /here/hw/", "left /here/hw/essay"]
    expect ids_with(result, "left with its folder") == [essay]
    expect result.stderr.contains("/here/hw is lost") and result.stderr.contains("--to")
    expect result.exit_code == 1

    expect run_command("restore hw --at 2027-03-01 --to found").exit_code == 1
    expect tree(".") == ["found/essay=1"]
  })
}
