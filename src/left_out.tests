// What a rebuild says about the pieces that it leaves out.
import io
import server/scenarios { run_command, wait, write_file }
import ./scene { ids_with, inside_here, on_disk, rows, throw_away, tree, with_dated_basket }

const homework: [(Str, [u8])] = [("hw/essay", "draft"), ("hw/maths", "sums")]

// Returns a time that's clearly after what has been done, and before what's done next.
fn pause() -> Moment {
  wait(1s)
  now = Clock.now()
  wait(1s)
  now
}

test "an essay that an editor replaced after the chosen time is named" with scenarios {
  with_dated_basket(homework, () => {
    chosen = pause()
    on_disk(() => io.save("hw/essay", "final"))
    essay = throw_away("hw/essay")
    _ = throw_away("hw")
    result = run_command("restore hw --at {chosen}")
    expect ids_with(result, "not there yet") == [essay] and result.exit_code == 0
    expect result.stdout.ends_with(
      "\t/here/hw/essay\nleft out: 0 thrown away before then, 1 not there yet\n"
    )
    expect tree("hw") == ["maths=sums"]
    expect run_command("restore-item {essay}").exit_code == 0
    expect tree("hw") == ["essay=final", "maths=sums"]
  })
}

test "pieces that are too new are named oldest first, and those that went earlier aren't"
    with scenarios {
  with_dated_basket(homework, () => {
    for path in ["hw/essay", "hw"] { _ = throw_away(path) }
    result = run_command("restore hw --at 2000-01-01T00:00:00+00:00")
    expect rows(result) == ["not /here/hw/essay", "not /here/hw/"]
    expect result.exit_code == 1 and result.stderr.contains("nothing")

    expect run_command("restore hw/ --to hw2").exit_code == 0
    _ = throw_away("hw2")
    result_again = run_command("restore hw2")
    expect rows(result_again) == ["restored /here/hw2/"] and result_again.exit_code == 0
    expect run_command("restore hw/essay --to hw2/essay").exit_code == 0
    expect tree(".") == ["hw2/essay=draft", "hw2/maths=sums"]
  })
}

fn rename(from: Str, to: Str) {
  on_disk(() => {
    io.make_folders(inside_here(to).parent() else "/")
    io.rename(inside_here(from), inside_here(to))
  })
}

const renamed = "left out: its folder was renamed"

test "a renamed folder names the piece that it comes back without" with scenarios {
  with_dated_basket(homework, () => {
    chosen = pause()
    essay = throw_away("hw/essay")
    rename("hw", "hw2")
    _ = throw_away("hw2")
    result = run_command("restore hw2 --at {chosen}")
    expect ids_with(result, renamed) == [essay] and result.exit_code == 1
    expect tree(".") == ["hw2/maths=sums"] and rows(run_command("list")) == ["kept /here/hw/essay"]
  })
}

test "a purge calls a renamed folder incomplete, and its rebuild names the loss" with scenarios {
  with_dated_basket(homework, () => {
    chosen = pause()
    _ = throw_away("hw/essay --grace 0s")
    rename("hw", "hw2")
    _ = throw_away("hw2")
    wait(1s)
    expect rows(run_command("purge --all --dry-run"))
      == ["would /here/hw/essay", "incomplete /here/hw2/"]
    expect rows(run_command("purge --all")) == ["purged /here/hw/essay", "incomplete /here/hw2/"]
    result = run_command("restore hw2 --at {chosen}")
    expect rows(result) == ["restored /here/hw2/", "purged /here/hw/essay"]
    expect result.stderr.contains("/here/hw/essay is lost") and result.exit_code == 1
  })
}
