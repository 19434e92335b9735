// What a rebuild says about the pieces that it leaves out.
import file_details
import io
import server/scenarios { run_command, wait }
import ./scene {
  anns_homework, ids_with, inside_here, on_disk, pause, rows, throw_away, tree, with_basket,
  with_dated_basket,
}

const homework: [(Str, [u8])] = [("hw/essay", "draft"), ("hw/maths", "sums")]

test "an essay that an editor replaced after the chosen time is named" with scenarios {
  with_dated_basket(homework, () => {
    chosen = pause()
    on_disk(() => io.save("hw/essay", "final"))
    essay = throw_away("hw/essay")
    _ = throw_away("hw")
    result = run_command("restore hw --at {chosen}")
    expect ids_with(result, "not there yet") == [essay] and result.exit_code == 0
    expect result.stdout.ends_with(
      "\t/here/hw/essay\nleft out: 0 thrown away before then, 1 not there yet\n"
    )
    expect tree("hw") == ["maths=sums"]
    expect run_command("restore-item {essay}").exit_code == 0
    expect tree("hw") == ["essay=final", "maths=sums"]
  })
}

test "pieces that are too new are named oldest first, and those that went earlier aren't"
    with scenarios {
  with_dated_basket(homework, () => {
    for path in ["hw/essay", "hw"] { _ = throw_away(path) }
    result = run_command("restore hw --at 2000-01-01T00:00:00+00:00")
    expect rows(result) == ["not /here/hw/essay", "not /here/hw/"]
    expect result.exit_code == 1 and result.stderr.contains("nothing")

    expect run_command("restore hw/ --to hw2").exit_code == 0
    _ = throw_away("hw2")
    result_again = run_command("restore hw2")
    expect rows(result_again) == ["restored /here/hw2/"] and result_again.exit_code == 0
    expect run_command("restore hw/essay --to hw2/essay").exit_code == 0
    expect tree(".") == ["hw2/essay=draft", "hw2/maths=sums"]
  })
}

fn rename(from: Str, to: Str) {
  on_disk(() => {
    io.make_folders(inside_here(to).parent() else "/")
    io.rename(inside_here(from), inside_here(to))
  })
}

const renamed = "left out: its folder was renamed"

test "a renamed folder names the piece that it comes back without" with scenarios {
  with_dated_basket(homework, () => {
    chosen = pause()
    essay = throw_away("hw/essay")
    rename("hw", "hw2")
    _ = throw_away("hw2")
    result = run_command("restore hw2 --at {chosen}")
    expect ids_with(result, renamed) == [essay] and result.exit_code == 1
    expect tree(".") == ["hw2/maths=sums"] and rows(run_command("list")) == ["kept /here/hw/essay"]
  })
}

test "a purge calls a renamed folder incomplete, and its rebuild names the loss" with scenarios {
  with_dated_basket(homework, () => {
    chosen = pause()
    _ = throw_away("hw/essay --grace 0s")
    rename("hw", "hw2")
    _ = throw_away("hw2")
    wait(1s)
    expect rows(run_command("purge --all --dry-run"))
      == ["would /here/hw/essay", "incomplete /here/hw2/"]
    expect rows(run_command("purge --all")) == ["purged /here/hw/essay", "incomplete /here/hw2/"]
    result = run_command("restore hw2 --at {chosen}")
    expect rows(result) == ["restored /here/hw2/", "purged /here/hw/essay"]
    expect result.stderr.contains("/here/hw/essay is lost") and result.exit_code == 1
  })
}

type Timing = before_it_was_made | while_it_was_there | after_it_went
type Fate = held | purged | restored

// `is_dated` says whether the disk keeps creation times.
fn check_move(is_dated: Bool) {
  on_disk(() => {
    for folder in ["hw/art", "hw/maps", "shelf/old"] { io.make_folders(inside_here(folder)) }
  })

  before = pause()
  on_disk(() => io.save("hw/art/cat", "cat"))
  during = pause()
  cat = throw_away("hw/art/cat --grace 0s")
  after = pause()

  // The cat was never in hw/maps.
  moved = each("hw", "hw/art", "hw/maps")
  (new_name, thrown, target) = each(
    ("hw2", "hw2", "hw2"),
    ("shelf/old/hw", "shelf/old/hw", "shelf/old/hw"),
    ("shelf/a", "shelf/a", "shelf"),
    ("shelf/old/hw", "shelf", "shelf"),
    ("shelf/old/hw", "shelf/old", "shelf"),
  )

  rename(moved, new_name)
  folder = throw_away(thrown)
  is_known_as_its_folder = is_dated and moved != "hw/maps"

  fate = each(Fate.all)
  if fate is :restored {
    expect run_command("restore-item {cat} --to cat").exit_code == 0
  }

  if fate is :purged {
    for command in ["purge --all --dry-run", "purge --all"] {
      expect ids_with(run_command(command), "incomplete without those")
        == if is_known_as_its_folder and thrown == new_name { [folder] } else { [] }
    }
  }

  timing = each(Timing.all)
  chosen = match timing {
    :before_it_was_made => before
    :while_it_was_there => during
    :after_it_went => after
  }

  is_missed = is_known_as_its_folder and timing is :while_it_was_there and fate is not :restored
  command = "restore {target} --at {chosen} {each("", "--to found")}"

  // It's named again when a rebuild is repeated, as after one that was cut off.
  for result in [run_command(command), run_command(command)] {
    expect ids_with(result, renamed) == if is_missed and fate is :held { [cat] } else { [] }
    expect ids_with(result, "purged") == if is_missed and fate is :purged { [cat] } else { [] }
    expect result.exit_code == if is_missed { 1 } else { 0 }
  }

  expect ids_with(run_command("list --history"), "restored").has(folder)
  expect rows(run_command("list")) == if fate is :held { ["kept /here/hw/art/cat"] } else { [] }
}

test "wherever a folder is moved, just the pieces that it really lacks are named" with scenarios {
  with_dated_basket([], () => check_move(true))
}

test "without creation times, no folder is taken for one that had another name" with scenarios {
  with_basket([], () => check_move(false))
}

test "a folder that can't be looked into doesn't spoil a rebuild" with scenarios {
  with_dated_basket([("hw/art/closed/deep/cat", "1"), ("other/essay", "2")], () => {
    chosen = pause()
    _ = throw_away("hw/art/closed/deep/cat other/essay")
    rename("hw", "hw2")
    on_disk(
      () => file_details.chmod(inside_here(each("hw2/art", "hw2/art/closed")), each(0, 0o400))
    )
    _ = throw_away("hw2")
    result = run_command("restore hw2 --at {chosen}")
    expect rows(result) == ["restored /here/hw2/", "left /here/hw/art/closed/deep/cat"]
    expect result.stderr.lines().size == 1
  })
}

test "a link that was made after the chosen time is left out" with scenarios {
  with_basket(anns_homework, () => {
    wait(2h)
    on_disk(() => file_details.make_symlink("essay", "hw/shortcut"))
    _ = throw_away("hw/shortcut hw/essay")
    expect rows(run_command("restore hw --at 2027-03-01T10:00Z"))
      == ["restored /here/hw/essay", "not /here/hw/shortcut"]
  })
}
