// Which part of their names a comparison goes by, when it pairs, searches and sorts files.
pub type Pair = path | base

// The name that a list gives to the file with this full name.
pub fn Pair.name_of(self, path: Str) -> Str {
  claim match self {
    :path => result == path
    :base => is_base_name(result, path)
  }

  if self is :base and path.cut_last('/').1 is some(base) and not base.is_empty() {
    base
  } else {
    path
  }
}

spec fn is_base_name(name: [u8], path: [u8]) -> Bool {
  if not path.has('/') or path.last() == '/' { return name == path }
  start = path.size - name.size
  start > 0 and path[start - 1] == '/' and path[start..] == name and not name.has('/')
}

test "a base name is what follows the last slash, if anything does" {
  for (path, base) in [
    ("/tmp/t1/a", "a"),
    ("/é", "é"),
    ("a//B c", "B c"),
    ("a", "a"),
    (`a\b`, `a\b`),
    ("/tmp/e/", "/tmp/e/"),
    ("/", "/"),
  ] {
    expect Pair.base.name_of(path) == base and Pair.path.name_of(path) == path
  }
}
