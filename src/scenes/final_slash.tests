// A path that ends in a slash is for a folder.
import file_details
import io
import system
import server/scenarios { CommandResult, run_command, write_file }
import ./scene {
  expect_refusal, ids_with, likeness, metadata, on_disk, rows, throw_away, tree, with_basket,
}

test "Ann's essay stays out of Bo's folder, isn't named newdir, and reaches her own"
    with scenarios {
  with_basket([("home/hw/essay", "ann\n"), ("home/hw/sums", "sums\n")], () => {
    essay = throw_away("home/hw/essay")
    _ = throw_away("home")
    expect run_command("restore home --to ann").exit_code == 0

    write_file("home/hw/dog", "bo\n")
    result = run_command("restore home/hw")
    expect result.exit_code == 1 and result.stderr.contains("--to")
    expect ids_with(result, "left with its folder") == [essay] and tree("home/hw") == ["dog=bo\n"]

    expect run_command("restore home/hw/essay --to newdir/").exit_code == 1
    expect metadata("newdir") is none

    expect run_command("restore home/hw --to ann/hw/").exit_code == 0
    expect tree("ann/hw") == ["essay=ann\n", "sums=sums\n"]
  })
}

type Kind = file | pipe | link_to_folder | broken_link | folder | folder_of_pieces

test "whatever a command makes at a path with a final slash is a folder" with scenarios {
  with_basket([("real/a", "1")], () => {
    kind = each(Kind.all)
    on_disk(() => match kind {
      :file => io.save("thing", "")
      :pipe => file_details.make_pipe("thing", 0o600)
      :link_to_folder => file_details.make_symlink("real", "thing")
      :broken_link => file_details.make_symlink("nowhere", "thing")
      :folder | :folder_of_pieces => io.rename("real", "thing")
    })

    is_folder = kind is :folder | :folder_of_pieces
    id = throw_away(if kind is :folder_of_pieces { "thing/a" } else { "thing" })
    command = if kind is :folder_of_pieces {
      Text("restore thing")
    } else {
      each(Text("restore thing"), "restore-item {id}", "copy thing", "copy thing --from {id}")
    }

    before = (likeness("/here"), likeness("/basket"))
    result = run_command("{command} --to {each("new/", "new//", "/here/new/")}")
    if is_folder {
      expect result.exit_code == 0 and tree("new") == ["a=1"]
    } else {
      expect result.exit_code == 1 and (likeness("/here"), likeness("/basket")) == before
    }
  })
}

test "nor does it do for a file that's inside an item, or has come back already" with scenarios {
  with_basket([("hw/essay", "1"), ("sums", "2")], () => {
    _ = throw_away("hw sums")
    expect run_command("restore sums").exit_code == 0
    result = run_command("{each("copy hw/essay", "restore sums")} --to new/")
    expect result.exit_code == 1 and result.stderr.contains("slash") and metadata("new") is none
  })
}

test "a link to a folder, typed with a final slash, means the folder" with scenarios {
  with_basket([("real/a", "1")], () => {
    on_disk(() => file_details.make_symlink("real", "docs"))
    _ = throw_away("docs/a")
    expect rows(run_command("list docs/")) == ["kept /here/real/a"]
    expect run_command("list docs") == CommandResult {}
    expect_refusal("restore docs", "nothing from")
    expect run_command("restore docs/").exit_code == 0 and tree("real") == ["a=1"]
  })
}

test "a final slash only changes which link is meant if it leads to a folder, and never for put"
    with scenarios {
  with_basket([("real/a", "1"), ("file", "2")], () => {
    (leads_to, is_to_folder) = each(
      ("real", true),
      ("/here/real", true),
      ("hop", true),
      ("file", false),
      ("nowhere", false),
      ("docs", false),
    )

    on_disk(() => {
      file_details.make_symlink("real", "hop")
      file_details.make_symlink(system.any_path(leads_to), "docs")
    })

    typed = each("docs", "docs/", "docs//", "/here/docs/", "real/../docs/")
    means_folder = is_to_folder and typed.ends_with("/")
    _ = throw_away("real/a")
    expect rows(run_command("list {typed}")).size == if means_folder { 1 } else { 0 }
    expect run_command(each("restore {typed}", "restore real --to {typed}")).exit_code
      == if means_folder { 0 } else { 1 }
    expect tree("real").size == if means_folder { 1 } else { 0 }

    // Once the link has gone, that's all that the name can mean.
    _ = throw_away(typed)
    expect rows(run_command("restore {typed}")) == ["restored /here/docs"]
    expect metadata("docs")?.kind == :link
  })
}
