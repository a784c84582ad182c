// Paths inside a project. Each has one spelling, so two can be compared as text.

pub type ProjectPath = Text
  where is_plain(it), "must be a relative path such as config/app.env, of up to 512 bytes"

const top = "."

pub type Folder = Text
  where it == top or is_plain(it),
    "must be a relative path such as config/live, or . for all folders"

pub type Subfolder = Text where is_plain(it), "must be a relative path such as web/node_modules"

fn is_plain(path: Str) -> Bool {
  path.size <= 512
    and not path.has('\\')
    and path.split('/').all(part => part != "" and part != "." and part != "..")
}

pub fn is_inside(path: Str, folder: Str) -> Bool {
  claim result == (folder == "." or path == folder or path.starts_with(folder + "/"))

  folder == top or (path.get(folder.size) is none | some('/') and path.starts_with(folder))
}

test "a folder covers everything below it, and not a folder with a longer name" {
  expect is_inside("app/live/.env", each(".", "app", "app/live", "app/live/.env"))
  expect not is_inside("app/live/.env", each("ap", "app/li", "live", "app/live/.env/x"))
}

test "a folder covers just the paths that begin with all of its own parts" {
  names = ["a", "A", "ab", ".a", "é"]
  one_deep = names.map(name => Text(name))
  two_deep = one_deep.flat_map(above => names.map(name => "{above}/{name}"))
  three_deep = two_deep.flat_map(above => names.map(name => "{above}/{name}"))
  all_paths = one_deep + two_deep + three_deep
  for path in all_paths {
    expect is_plain(path) and is_inside(path, ".")
    for folder in all_paths {
      parts = folder.split('/').list()
      expect is_inside(path, folder) == (path.split('/').list().first_items(parts.size) == parts)
    }
  }
}

expect is_plain("config/.env")

test "a path has one spelling" {
  expect not is_plain(each("", "/a", "a/", "a//b", "./a", "a/../b", `a\b`))
}
