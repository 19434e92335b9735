// What a rebuild says about the pieces that it leaves out.
import io
import server/scenarios { run_command, wait, write_file }
import ./scene { ids_with, on_disk, rows, throw_away, tree, with_dated_basket }

const homework: [(Str, [u8])] = [("hw/essay", "draft"), ("hw/maths", "sums")]

// Returns a time that's clearly after what has been done, and before what's done next.
fn pause() -> Moment {
  wait(1s)
  now = Clock.now()
  wait(1s)
  now
}

test "an essay that an editor replaced after the chosen time is named" with scenarios {
  with_dated_basket(homework, () => {
    chosen = pause()
    on_disk(() => io.save("hw/essay", "final"))
    essay = throw_away("hw/essay")
    _ = throw_away("hw")
    result = run_command("restore hw --at {chosen}")
    expect ids_with(result, "not there yet") == [essay] and result.exit_code == 0
    expect result.stdout.ends_with(
      "\t/here/hw/essay\nleft out: 0 thrown away before then, 1 not there yet\n"
    )
    expect tree("hw") == ["maths=sums"]
    expect run_command("restore-item {essay}").exit_code == 0
    expect tree("hw") == ["essay=final", "maths=sums"]
  })
}

test "pieces that are too new are named oldest first, and those that went earlier aren't"
    with scenarios {
  with_dated_basket(homework, () => {
    for path in ["hw/essay", "hw"] { _ = throw_away(path) }
    result = run_command("restore hw --at 2000-01-01T00:00:00+00:00")
    expect rows(result) == ["not /here/hw/essay", "not /here/hw/"]
    expect result.exit_code == 1 and result.stderr.contains("nothing")

    expect run_command("restore hw/ --to hw2").exit_code == 0
    _ = throw_away("hw2")
    result_again = run_command("restore hw2")
    expect rows(result_again) == ["restored /here/hw2/"] and result_again.exit_code == 0
    expect run_command("restore hw/essay --to hw2/essay").exit_code == 0
    expect tree(".") == ["hw2/essay=draft", "hw2/maths=sums"]
  })
}
