// The controls that search and sort a page's list of files. Each one keeps the other choices.
import markup
import ./choices { Asked, Choices, Order, Sort }
import ./figures { Figure }
import ./pairing { Pair }

// `runs` are the ids of a comparison's runs. The form only keeps an order that was asked for, so
// that a new sort otherwise gets its default.
pub fn form(asked: Asked, choices: Choices, runs: [Int] = []) -> Html {
  kept_runs = runs.map<Html>(id => "<input type='hidden' name='run' value='{id}'>")
  kept_order: Html = match asked.order {
    some(order) => "<input type='hidden' name='order' value='{order.name}'>"
    none => ""
  }

  ignore_folders: Html = if runs.is_empty() {
    ""
  } else {
    is_checked = choices.pair is :base
    "<label><input type='checkbox' name='pair' value='base' checked={is_checked}> Ignore folders</label>"
  }

  figure_options = Figure.all.map(figure => option(:by_figure(figure), figure.label, choices))
  (direction, opposite) = match choices.order {
    :asc => ("Ascending", Order.desc)
    :desc => ("Descending", Order.asc)
  }

  reversed = "?{parameters(Asked { ..asked, order: opposite }, runs, choices.pair).join("&")}"
  """
    <form class="controls">
    <label>Name contains <input type="search" name="match" value="{choices.search}"></label>
    <label>Sort by <select name="sort">{option(:by_name, "Name", choices)}{figure_options}</select></label>
    {ignore_folders}{kept_runs}{kept_order}<button>Show</button>
    <span>{direction}. <a href='{reversed}'>Reverse the order</a></span>
    </form>
    """
}

fn option(sort: Sort, label: Str, choices: Choices) -> Html {
  "<option value='{sort.text()}' selected={sort == choices.sort}>{label}</option>"
}

// What a link needs in its query to keep these choices, as in ["match=a%20b", "sort=used"].
pub fn parameters(asked: Asked, runs: [Int] = [], pair: Pair = :path) -> List<Text> {
  var kept = runs.map(id => "run={id}")
  if not asked.search.is_empty() { kept.push("match={asked.search.percent_encode()}") }
  if asked.sort is some(sort) { kept.push("sort={sort}") }
  if asked.order is some(order) { kept.push("order={order.name}") }
  if pair is :base { kept.push("pair=base") }
  kept
}

pub const no_matches: Html = "<p>No name contains that text.</p>"
