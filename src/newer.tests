// What `restore` and `copy` say when a newer file may have been purged with its folder.
import server/scenarios { read_file, run_command, write_file }
import ./scene { purge, throw_away, with_basket }

test "Bob is warned that the essay he's given may not be the last one" with scenarios {
  with_basket([("hw/essay", "Alice's")], () => {
    _ = throw_away("hw/essay")
    write_file("hw/essay", "Bob's")
    purge("hw")
    (command, given) = each(("restore hw/essay", "hw/essay"), ("copy hw/essay --to e", "e"))
    result = run_command(command)
    expect read_file(given) == "Alice's"
    expect result.stderr.contains("/here/hw ") and result.exit_code == 1
  })
}
