// The picture on screen stays readable until its turn ends.
import codec
import sha256
import server/scenarios { consistently, read_file, read_file_bytes, wait, wait_for, write_file }
import /src/main { with_kiosk }
import /src/samples { note, png, sample_jpeg }
import ./helpers/folders { put_large_pair, put_pair }
import ./helpers/machine { rename, set_free_bytes, start_kiosk }
import ./helpers/outputs { copy_of, on_screen, played, showing, watch }

with scenarios

test "now.json lets the player keep the picture up until five seconds after its turn" {
  with_kiosk(() => {
    put_pair("a")
    _ = start_kiosk()
    now = showing() else panic("a is on screen")
    wait(10s)
    expect now.started == played()[0].started and now.until == now.started + 15s
  })
}

test "a copy is named by its picture's digest and real format, whatever the file's extension" {
  with_kiosk(() => {
    write_file("slides/a.JPEG", sample_jpeg)
    write_file("slides/a.JSON", note())
    write_file("slides/b.jpg", png("b"))
    write_file("slides/b.json", note())
    _ = start_kiosk()
    for (name, picture, extension) in [("a", copy sample_jpeg, "jpg"), ("b", png("b"), "png")] {
      path = "pictures/{codec.hex(sha256.sha256(picture))}.{extension}"
      expect on_screen() == name and showing()?.picture == path
      expect read_file_bytes("state/{path}") == picture
      wait(10s)
    }
  })
}

test "the picture on screen outlasts its slide" {
  with_kiosk(() => {
    put_pair("a")
    _ = start_kiosk()
    before = showing() else panic("a is on screen")
    match each("emptied", "replaced", "folder gone") {
      "emptied" => write_file("slides/a.png", "")
      "replaced" => put_pair("a", picture: "another")
      else => rename("slides", "old")
    }

    wait(9s)
    expect showing() == before and read_file_bytes("state/{before.picture}") == png("a")
  })
}

test "what the state folder already had in pictures/ is left alone" {
  with_kiosk(() => {
    path = each("state/pictures/logo.png", "state/pictures/holiday/beach.jpg")
    write_file(path, "the operator's own")
    put_pair("a")
    _ = start_kiosk()
    expect watch(3) == "a a a" and read_file(path) == "the operator's own"
  })
}

test "the picture on screen stays to the end of its turn, though its room is needed" {
  with_kiosk(() => {
    put_large_pair("old")
    _ = start_kiosk("--turn 1m")
    rename("slides", "gone")
    put_large_pair("new")
    set_free_bytes(50_000)
    path = copy_of("old".pad_end(100_000))

    // No slide can follow it, so it's held over for a second minute.
    expect consistently(119s, () => on_screen() == "old" and read_file_bytes(path) is not none)

    // A player may have read now.json just before it went.
    wait(1.5s)
    expect on_screen() == "-" and read_file_bytes(path) is not none
    wait_for(60s, () => on_screen() == "new")
  })
}
