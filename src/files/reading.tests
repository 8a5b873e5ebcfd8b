import io
import system

test "streaming gives up on a file that grows or shrinks meanwhile" {
  with Fs, Disk, FileInfo, FileControl = system.FakeDisk.new() {
    for (new_size, expected) in [(none, 2), (3, none), (1, none)] {
      io.save("data", "ab")
      streamed = stream(io.open("data"), opened => {
        if new_size is some(size) { io.open_to_write("data").resize(size) }
        var bytes = List.filled(opened.size(), u8(0))
        opened.read(0, edit bytes)
        bytes.size
      })

      expect streamed == expected
    }
  }
}
