import json
import markup

expect counted_size("/tmp/é b") == 9 and counted_size("a\t<b>") == 20

test "no name takes more of a reply than it counts for" (drawn: Text) {
  for name in [drawn] + List.filled_by(128, code => "{Char(u8(code))}") {
    in_page: Html = "{name}"
    expect in_page.text().size <= counted_size(name)
    expect json.quote(name).size - 2 <= counted_size(name)
  }
}
