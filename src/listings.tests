import system { FakeDisk }

with Fs, Disk, FileInfo, FileControl = project()

fn project() -> FakeDisk {
  var disk = FakeDisk.new()
  for name in "raw st/a.csv st/b.csv st/.c.csv st/notes st/deep/a.csv .git/HEAD home/log".words() {
    disk.files["/p/{name}"] = []
  }

  disk
}

fn link(name: Str, target: Str) {
  file_details.make_symlink(system.any_path(target), system.any_path("/p/{name}"))
}

fn covered(given: Str) -> Text {
  list("/p", given, "/p/home").files
    .map(file => if file.target is some(target) { "{file.name}>{target}" } else { file.name })
    .join(" ")
    .replace("/p/", "")
}

test "a file, a folder and a pattern each cover their files" {
  expect covered(each("raw", "./raw", "/p/raw", "../p/raw", "r?w", "*")) == "raw"
  expect covered(each("st", "st/")) == "st/.c.csv st/a.csv st/b.csv st/deep/a.csv st/notes"
  expect covered(".") == "raw {covered("st")}"
  expect list("/p", "raw", "").is_own_name() and not list("/p", "r?w", "").is_own_name()
}

test "a pattern is matched as in a shell" {
  expect covered(each("st/*.csv", "*/[ab].csv", "s?/.//**.csv")) == "st/a.csv st/b.csv"
  expect covered("*/*/a.csv") == "st/deep/a.csv" and covered("st/.*") == "st/.c.csv"
  expect covered("st/*/../notes") == "st/deep/../notes>st/notes"
}

test "a name that exists is taken literally" {
  for name in ["st/[ab].csv", "d[1]/x"] { Fs.files["/p/{name}"] = [] }
  expect covered("st/[ab].csv") == "st/[ab].csv"
  expect covered(each("d[1]", "d[1]/*")) == "d[1]/x"
}

test "links are followed, except to a folder below a declared one" {
  for (name, target) in [("cur", "st/deep"), ("st/deep/r", "/p/raw"), ("st/deep/up", "/p")] {
    link(name, target)
  }

  link("st/deep/loop", "loop")
  expect covered(each("cur", "cur/*", "c*/*")) == "cur/a.csv>st/deep/a.csv cur/r>raw"
  expect covered("cur/*/raw") == "cur/up/raw>raw"
  listing = list("/p", "cur", "")
  expect listing.broken_links == ["/p/cur/loop"] and listing.unreadable.is_empty()
}

test "a PATH may cover nothing" {
  listing = list("/p", each("late", "late/*", "raw/x", "raw/*", "st/*/", "[[:odd:]]"), "")
  expect listing.files.is_empty() and listing.unreadable.is_empty()
  expect list("", "p/raw", "") == Listing {} and list("", "/p/raw", "").is_own_name()
}

test "a folder that can't be read is reported, and the rest is still listed" {
  file_details.chmod("/p/st/deep", 0)
  listing = list("/p", "st", "")
  expect listing.files.size == 4 and listing.unreadable == ["/p/st/deep"]
}
