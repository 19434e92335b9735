// Whom a folder that's made again lets in.
import file_details
import io
import server/scenarios { run_command }
import ./scene { give, metadata, on_disk, throw_away, with_dated_basket }

test "a club's folder isn't opened to the group of the patron who threw a piece away"
    with scenarios {
  with_dated_basket([("hw/essay", "1")], () => {
    give("/here", 1001)
    on_disk(() => {
      file_details.chown("hw", 1001, 2000)
      file_details.chmod("hw", 0o770)
    })

    essay = throw_away("hw/essay")
    on_disk(() => {
      file_details.chown("/basket/items/{essay}", 1001, 100)
      io.remove("hw")
    })

    expect run_command("restore hw/essay").exit_code == 0
    expect metadata("hw") is some(made) and made.user == 1001 and made.mode == 0o700
  })
}
