// Reads a page, and uses its links and controls, as a browser would.
import html
import server/scenarios { anonymous }

// Returns a page's text, with one space in place of each run of tags and white space.
pub fn text_of(path: Str) -> Text {
  reply = anonymous().get(path)
  expect reply.status() == 200
  reply.body.split('<')
    .map(part => copy (part.cut('>').1 else ""))
    .join(" ")
    .words()
    .list()
    .join(" ")
}

// Returns where the page's link with this text leads.
pub fn link_on(path: Str, text: Str) -> Text {
  body = anonymous().get(path).body
  (before, rest) = body.cut_text("'>{text}</a>")
  expect rest is not none
  copy (before.cut_last('\'').1 else "")
}

pub data Visit { address: Text }

fn Visit.body(self) -> Text {
  reply = anonymous().get(@address)
  expect reply.status() == 200
  reply.body
}

fn Visit.go_to_query(edit self, query: Str) { @address = "{@address.cut('?').0}?{query}" }

// Follows the link with this text, which has to lead to the same path.
pub fn Visit.click(edit self, text: Str) {
  tokens = html.tokens(@body())
  at = tokens.find_where(token => token is :text(found) and found == text)
    else panic("no such link")
  :start(link) = tokens[at - 1] else panic("it isn't a link")
  @go_to_query(link.get("href")?.strip_prefix("?") else panic("it leads elsewhere"))
}

// Sends the controls' form, with these values typed or chosen, and the rest as the page has them.
// A checkbox is checked by giving its value, and cleared by giving "".
pub fn Visit.submit(edit self, changes: [(Str, Str)] = []) {
  form = (@body().cut_text(`<form class="controls">`).1 else panic("no form")).cut_text("</form>").0
  var fields = List<(Text, Text)>(), select = "", options = List<Text>()
  var checkboxes = Map<Text, Text>()
  for token in html.tokens(form) {
    :start(tag) = token else continue
    name = tag.get("name") else ""
    value = tag.get("value") else ""
    match tag.name {
      "input" if tag.get("type") == "checkbox" => {
        fields.push((name, if tag.get("checked") is none { "" } else { value }))
        checkboxes[name] = value
      }
      "input" => fields.push((name, value))
      "select" => select = name
      "option" => {
        options.push(value)
        if tag.get("selected") is not none { fields.push((select, value)) }
      }
      else => {}
    }
  }

  for (name, value) in changes {
    expect name != select or options.has(value)
    expect not checkboxes.has(name) or value.is_empty() or checkboxes.get(name) == value
    fields[fields.find_where(field => field.0 == name) else panic("no such field")].1 = value
  }

  fields.retain(field => not (checkboxes.has(field.0) and field.1.is_empty()))
  @go_to_query(
    fields.map(field => "{field.0}={field.1.percent_encode().replace("%20", "+")}").join("&")
  )
}

// Whether the checkbox that's just before this label is checked.
pub fn Visit.is_checked(self, label: Str) -> Bool {
  tokens = html.tokens(@body())
  at = tokens.find_where(token => token is :text(found) and found.trim() == label)
    else panic("no such label")
  :start(input) = tokens[at - 1] else panic("it has no input")
  expect input.get("type") == "checkbox"
  input.get("checked") is not none
}

// The first and last names in the page's list of files, and how many it has.
pub fn Visit.names(self) -> Text {
  names = @body().split_text("<tr><td class='text'>").list()[1..].map(row => {
    html.tokens(row).filter_map(token => if token is :text(text) { copy text } else { none })[0]
  })

  "{names[0]} to {names[names.size - 1]} ({names.size})"
}
