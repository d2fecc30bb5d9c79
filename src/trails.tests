import io
import system { FakeDisk }

with Fs, Disk, FileInfo, FileControl = FakeDisk.new()

// Makes a branch of folders in `top`, with a file `z` beside each.
fn branch(name: Str, depth: Int) -> Trail {
  var folder = io.Folder.open_or_create("top")
  for _ in 0..depth {
    folder.save("z", "", durable: false)
    folder.make_folders(name, durable: false)
    folder = folder.subfolder(name)
  }

  Trail(io.Folder.open_to_read("top").into_handle())
}

fn Trail.go_down(edit self, levels: Int) {
  for _ in 0..levels {
    expect @advance() and @examine()?.kind == :folder
    @enter()
  }
}

test "a deep trail keeps few folders open, and comes back to each, however long its path is" {
  set_time_limit(120s)
  name = each("d", "d".repeat(255))
  var trail = branch(name, 300)
  trail.go_down(300)
  for depth in reverse 1..=300 {
    expect Fs.open_count() <= 75
    expect trail.advance() and trail.examine()?.kind == :file
    expect trail.depth() == depth and trail.path == "{"{name}/".repeat(depth - 1)}z".bytes
    expect trail.folder_path() == List.filled(depth - 1, name).join("/").bytes
  }

  expect not trail.advance()
}

test "a folder that's moved is still read if it's open, and is busy if it was closed" {
  var trail = branch("d", 80)
  trail.go_down(80)
  top = io.Folder.open_to_edit("top")
  moved = "{"d/".repeat(69)}d"
  top.rename(moved, "moved")
  if each(false, true) { top.make_folders("{moved}/{"d/".repeat(9)}d") }
  top.rename("d", "renamed")
  for depth in reverse 0..80 {
    expect trail.advance()
    if depth >= 70 {
      expect trail.examine() fails :busy
    } else {
      expect trail.examine()?.kind == :file
    }
  }
}

test "a folder that's removed before it's entered is empty" {
  var trail = branch("d", 1)
  expect trail.advance() and trail.examine() is not none
  io.remove("top/d")
  if each(false, true) { io.save("top/d", "") }
  trail.enter()
  expect trail.advance() and trail.path == "z".bytes
}
