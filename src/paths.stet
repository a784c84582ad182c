// Paths inside a project. Each has one spelling, so two can be compared as text.

pub type ProjectPath = Text
  where is_plain(it), "must be a relative path such as config/app.env, of up to 512 bytes"

fn is_plain(path: Str) -> Bool {
  path.size <= 512
    and not path.has('\\')
    and path.split('/').all(part => part != "" and part != "." and part != "..")
}

expect is_plain("config/.env")

test "a path has one spelling" {
  expect not is_plain(each("", "/a", "a/", "a//b", "./a", "a/../b", `a\b`))
}
